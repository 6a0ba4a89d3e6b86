// Says which sections of the shaft can be signed off.

import ./shaft { Leg }
import ./sway { Sway, middle }

// What was felt in a section, going one way.
pub data Traffic {
  // How many assigned trips went through all of it.
  trips: Size,
  // The middle of each of those trips' hardest reading there, in m/s².
  roughness: F64,
}

// The shaft from one floor's height up to, but not including, the next one's.
pub data Section { up: Traffic, down: Traffic }

// Returns a section for each floor but the highest, from the lowest up.
pub fn sections(sways: [Sway], floors: [F64]) -> List<Section> {
  List.filled_by(floors.size - 1, at => {
    Section {
      up: traffic(sways, at, leg => leg.from <= at < leg.to),
      down: traffic(sways, at, leg => leg.to <= at < leg.from),
    }
  })
}

fn traffic(sways: [Sway], section: Size, goes_through: fn(Leg) -> Bool) -> Traffic {
  var hardest = List<F64>()
  for sway in sways {
    if goes_through(sway.leg) { hardest.push(sway.hardest[section]) }
  }

  Traffic { trips: hardest.size, roughness: middle(hardest) }
}
