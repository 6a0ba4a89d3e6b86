// Says which sections of the shaft can be signed off.

import ./shaft { Leg }
import ./spots { RoughSpot }
import ./sway { Sway, middle }

// A spot's range is counted out in tenths of a meter, so one that ends at a floor of 9.2 m may be
// given as 9.200000000000001. It touches the floor if it's within these meters.
const rounding = 1e-6

// What was felt in a section, going one way.
pub data Traffic {
  // How many assigned trips went through all of it.
  trips: Size,
  // The middle of each of those trips' hardest reading there, in m/s².
  roughness: F64,
}

pub type Verdict =
  // Enough trips went through it each way, and their roughness is below the jolt level.
  | smooth
  // A spot's range overlaps it, or touches one of its floors.
  | rough
  // It has no spot, but too few trips or too much roughness to be called smooth.
  | unsure

// The shaft from one floor's height up to, but not including, the next one's.
pub data Section { up: Traffic, down: Traffic, verdict: Verdict }

// Says that a section has the right verdict, if it runs from `bottom` to `top`.
pub spec fn is_judged(
  section: Section,
  bottom: F64,
  top: F64,
  spots: [RoughSpot],
  min_trips: Int,
  jolt_level: F64,
) -> Bool {
  has_spot = any spot in spots { spot.low <= top + 1e-6 and bottom - 1e-6 <= spot.high }
  is_good = section.up.trips >= min_trips
    and section.down.trips >= min_trips
    and section.up.roughness < jolt_level
    and section.down.roughness < jolt_level
  match section.verdict {
    :rough => has_spot
    :smooth => not has_spot and is_good
    :unsure => not has_spot and not is_good
  }
}

spec fn hardest_going_up(sways: [Sway], section: Int) -> [F64] {
  sways.filter_map(sway => if sway.leg.from <= section < sway.leg.to {
    sway.hardest.get(section) else 0.0
  } else {
    none
  })
}

spec fn hardest_going_down(sways: [Sway], section: Int) -> [F64] {
  sways.filter_map(sway => if sway.leg.to <= section < sway.leg.from {
    sway.hardest.get(section) else 0.0
  } else {
    none
  })
}

// Returns a section for each floor but the highest, from the lowest up.
pub fn sections(
  sways: [Sway],
  floors: [F64],
  spots: [RoughSpot],
  min_trips: Int,
  jolt_level: F64,
) -> List<Section> {
  claim result.size == floors.size - 1
  claim every at, section in result {
    section.up.trips == sways.count(sway => sway.leg.from <= at < sway.leg.to)
      and section.down.trips == sways.count(sway => sway.leg.to <= at < sway.leg.from)
  }

  claim every at, section in result {
    is_judged(section, floors[at], floors[at + 1], spots, min_trips, jolt_level)
  }

  claim every at, section in result {
    identical(section.up.roughness, middle(hardest_going_up(sways, at)))
      and identical(section.down.roughness, middle(hardest_going_down(sways, at)))
  }

  List.filled_by(floors.size - 1, at => {
    up = traffic(sways, at, leg => leg.from <= at < leg.to)
    down = traffic(sways, at, leg => leg.to <= at < leg.from)
    verdict: Verdict = if spots.any(spot => touches(spot, floors[at], floors[at + 1])) {
      :rough
    } else if up.is_smooth(min_trips, jolt_level) and down.is_smooth(min_trips, jolt_level) {
      :smooth
    } else {
      :unsure
    }

    Section { up, down, verdict }
  })
}

fn touches(spot: RoughSpot, bottom: F64, top: F64) -> Bool {
  spot.low <= top + rounding and spot.high >= bottom - rounding
}

fn Traffic.is_smooth(self, min_trips: Int, jolt_level: F64) -> Bool {
  @trips >= min_trips and @roughness < jolt_level
}

fn traffic(sways: [Sway], section: Size, goes_through: fn(Leg) -> Bool) -> Traffic {
  hardest =
    sways.filter_map(sway => if goes_through(sway.leg) { sway.hardest[section] } else { none })
  Traffic { trips: hardest.size, roughness: middle(hardest) }
}
