// Puts each movement in the shaft, and writes the car's height there.

import ./blocks { Blocks }
import ./motion { Movement }
import ./sensor { Sample, Sensor }
import ./spans { Span, are_in_order }
import ./shaft { Evidence, Placement }

// A movement between two rests, or between a rest and an edge of the recording.
pub data Trip {
  span: Span,
  // Meters gained, as measured. It's negative on the way down.
  rise: F64,
  placement: Placement,
}

// What was measured of each trip, before it was placed.
pub spec fn movements_of(
  trips: [Trip],
  sensor: Sensor,
  blocks: Blocks,
  samples: [Sample],
) -> [Movement] {
  trips.map(trip => Movement {
    span: trip.span,
    seconds: sensor.seconds(trip.span.size()),
    rise: trip.rise,
    drift: motion.drift_of(sensor, blocks, samples, trip.span),
  })
}

// Returns a trip for each movement, as `Evidence.place` places it.
pub fn place(evidence: Evidence) -> List<Trip> {
  spec placed = result.map(trip => trip.placement)

  claim result.size == evidence.movements.size
  claim every at, movement in evidence.movements {
    result[at].span == movement.span and identical(result[at].rise, movement.rise)
  }

  claim every at in 1..result.size { shaft.joins(result[at - 1].placement, result[at].placement) }
  claim every at in 0..result.size {
    if result[at].placement is :assigned(leg) { evidence.could_be(leg, evidence.movements[at]) }
  }

  claim placed == evidence.place()
  claim shaft.begins_at(evidence.start_floor, placed)
  claim evidence.leaves_no_doubt(placed)
  claim evidence.is_placed_from_both_sides(placed)
  claim evidence.bears_one_wrong_rise(placed)

  (movements, placements) = (evidence.movements, evidence.place())
  List.filled_by(movements.size, at => {
    Trip { span: movements[at].span, rise: movements[at].rise, placement: placements[at] }
  })
}

// Says that the car is at one height from the sample `start` up to `end`.
pub spec fn stays_at(height: F64, start: Int, end: Int, heights: [F64]) -> Bool {
  every at in start..end { 0 <= at < heights.size and identical(heights[at], height) }
}

// Says that a trip's rise is what its own samples add up to. So are its speeds, once they're scaled
// from that rise to the `meters` between its floors.
pub spec fn follows_samples(
  trip: Trip,
  meters: F64,
  sensor: Sensor,
  samples: [Sample],
  speeds: [F64],
) -> Bool {
  Span { start, end } = trip.span
  end <= samples.size
    and end <= speeds.size
    and identical(trip.rise, motion.rise_after(sensor, samples[start..end], end - start))
    and every at in start..end {
      identical(
        speeds[at],
        motion.speed_after(sensor, samples[start..end], at + 1 - start) * (meters / trip.rise),
      )
    }
}

// Says that a trip's speeds are the `measured` ones, scaled by how far it really went.
spec fn is_scaled(trip: Trip, meters: F64, measured: [F64], speeds: [F64]) -> Bool {
  every at in trip.span.start..trip.span.end {
    at < speeds.size
      and at < measured.size
      and identical(speeds[at], measured[at] * (meters / trip.rise))
  }
}

// Writes every height. An assigned trip runs from one floor's height to the other's, and its speeds
// are scaled to agree. Any other carries on from where the car was.
pub fn write_heights(
  sensor: Sensor,
  trips: [Trip],
  floors: [F64],
  start_floor: Size?,
  edit speeds: [F64],
  edit heights: [F64],
) {
  require heights.size == speeds.size
  proved require are_in_order(trips.map(trip => trip.span), speeds.size)
  proved require every at in 1..trips.size {
    shaft.joins(trips[at - 1].placement, trips[at].placement)
  }

  proved require shaft.begins_at(start_floor, trips.map(trip => trip.placement))

  claim if start_floor is some(floor) {
    floor < floors.size
      and stays_at(
        floors[floor],
        0,
        if trips.size == 0 { heights.size } else { trips[0].span.start },
        heights,
      )
  }

  claim every i in 0..trips.size {
    if trips[i].placement is :assigned(leg) {
      leg.from < floors.size
        and leg.to < floors.size
        and stays_at(
          floors[leg.from],
          if i == 0 { 0 } else { trips[i - 1].span.end },
          trips[i].span.start,
          heights,
        )
        and motion.climbs_from(floors[leg.from], trips[i].span, sensor.rate, speeds, heights)
        and is_scaled(trips[i], floors[leg.to] - floors[leg.from], old speeds, speeds)
    }
  }

  claim every i in 0..trips.size {
    if trips[i].placement is :assigned(leg) {
      leg.to < floors.size
        and stays_at(
          floors[leg.to],
          trips[i].span.end,
          if i + 1 == trips.size { heights.size } else { trips[i + 1].span.start },
          heights,
        )
    }
  }

  var height = first_height(trips, floors, start_floor), done = 0
  for index, trip in trips {
    invariant done == if index == 0 { 0 } else { trips[index - 1].span.end }
    invariant every at in done..speeds.size { identical(speeds[at], (old speeds)[at]) }

    invariant if index > 0 and trips[index - 1].placement is :assigned(leg) {
      identical(height, floors[leg.to])
    }

    // The rest after a trip is only written with the next trip, so this lags one behind.
    invariant every i in 0..index - 1 {
      if trips[i].placement is :assigned(leg) {
        stays_at(floors[leg.to], trips[i].span.end, trips[i + 1].span.start, heights)
      }
    }

    Span { start, end } = trip.span
    var end_height = height + trip.rise
    if trip.placement is :assigned(leg) {
      (height, end_height) = (floors[leg.from], floors[leg.to])
      scale = (end_height - height) / trip.rise
      for edit speed in speeds[start..end] { speed *= scale }
    }

    heights[done..start].fill(height)
    motion.climb(sensor, height, speeds[start..end], edit heights[start..end])
    (height, done) = (end_height, end)
  }

  heights[done..].fill(height)
}

// Works back from the first floor that's known. With none, the car is taken to begin at the lowest.
fn first_height(trips: [Trip], floors: [F64], start_floor: Size?) -> F64 {
  if start_floor is some(floor) { return floors[floor] }

  var risen = 0.0
  for trip in trips {
    if trip.placement is :assigned(leg) { return floors[leg.from] - risen }
    risen += trip.rise
  }

  floors[0]
}
