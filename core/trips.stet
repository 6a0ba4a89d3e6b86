// Puts each movement in the shaft, and writes the car's height there.

import ./blocks { Blocks }
import ./motion { Movement }
import ./sensor { Sample, Sensor, Span }
import ./shaft { Placement, Tolerance }

// A movement between two rests, or between a rest and an edge of the recording.
pub data Trip {
  span: Span,
  // Meters gained, as measured. It's negative on the way down.
  rise: F64,
  placement: Placement,
}

// What was measured of each trip, before it was placed.
pub spec fn movements_of(
  trips: [Trip],
  sensor: Sensor,
  blocks: Blocks,
  samples: [Sample],
) -> [Movement] {
  trips.map(trip => Movement {
    span: trip.span,
    rise: trip.rise,
    drift: motion.drift_of(sensor, blocks, samples, trip.span),
  })
}

pub fn place(movements: [Movement], floors: [F64], tolerance: Tolerance) -> List<Trip> {
  claim result.size == movements.size
  claim every at in 0..result.size {
    result[at].span == movements[at].span and identical(result[at].rise, movements[at].rise)
  }

  claim every at in 1..result.size { shaft.joins(result[at - 1].placement, result[at].placement) }
  claim every at in 0..result.size {
    if result[at].placement is :assigned(leg) {
      shaft.could_be(leg, movements[at], floors, tolerance)
    }
  }

  claim shaft.leaves_no_doubt(result.map(trip => trip.placement), movements, floors, tolerance)

  placements = shaft.place(movements, floors, tolerance)
  List.filled_by(movements.size, at => {
    Trip { span: movements[at].span, rise: movements[at].rise, placement: placements[at] }
  })
}

// Writes every height. An assigned trip runs from one floor's height to the other's, and its speeds
// are scaled to agree. Any other carries on from where the car was.
pub fn write_heights(
  sensor: Sensor,
  trips: [Trip],
  floors: [F64],
  edit speeds: [F64],
  edit heights: [F64],
) {
  require heights.size == speeds.size

  var height = first_height(trips, floors), done = 0
  for trip in trips {
    Span { start, end } = trip.span
    var end_height = height + trip.rise
    if trip.placement is :assigned(leg) {
      (height, end_height) = (floors[leg.from], floors[leg.to])
      scale = (end_height - height) / trip.rise
      for edit speed in speeds[start..end] { speed *= scale }
    }

    heights[done..start].fill(height)
    motion.climb(sensor, height, speeds[start..end], edit heights[start..end])
    (height, done) = (end_height, end)
  }

  heights[done..].fill(height)
}

// Works back from the first floor that's known. With none, the car is taken to begin at the lowest.
fn first_height(trips: [Trip], floors: [F64]) -> F64 {
  var risen = 0.0
  for trip in trips {
    if trip.placement is :assigned(leg) { return floors[leg.from] - risen }
    risen += trip.rise
  }

  floors[0]
}
