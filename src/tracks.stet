// Works out the curves that the ships follow across the chart.
import ./charts { Chart }
import ./delivery { Leg }
import ./geometry { Point }
import ./ships { Crossing, Ship, ShipId }

// A quadratic Bézier curve from the middle of one island to the middle of the next.
pub data Track { ship: ShipId, crossing: Crossing, from: Point, control: Point, to: Point }

// How far apart two tracks in one lane are, halfway along it.
const lane_width = 34.0

// Tracks that share a lane bow away from each other.
pub fn lay(chart: Chart, fleet: [Ship]) -> List<Track> {
  var crossings = List<(ShipId, Crossing)>()
  for id, ship in fleet {
    for crossing in ship.crossings() { crossings.push((id, crossing)) }
  }

  var tracks = List<Track>()
  for (ship, crossing) in crossings {
    lane = crossing.lane()
    sharing = crossings.count(((_, other)) => other.lane() == lane)
    earlier = tracks.count(track => track.crossing.lane() == lane)
    bow = lane_width * (F64(earlier) - F64(sharing - 1) / 2.0)
    line = chart.line(crossing.from, crossing.to)
    sideways = chart.line(lane.0, lane.1).normal()
    control = line.from.toward(line.to, 0.5).plus(sideways.times(2.0 * bow))
    tracks.push(Track { ship, crossing, from: line.from, control, to: line.to })
  }

  tracks
}

// A ship calls at an island once in each voyage, so the island that it leaves picks out the track.
pub fn Track.is_followed(self, fleet: [Ship], leg: Leg) -> Bool {
  if leg.ship != @ship { return false }
  for day in leg.collected.day..leg.dropped.day {
    if fleet[@ship].island_on(day) == @crossing.from { return true }
  }

  false
}

pub fn Track.point_at(self, fraction: F64) -> Point {
  @from.toward(@control, fraction).toward(@control.toward(@to, fraction), fraction)
}

// The direction of travel, in degrees clockwise from the right.
pub fn Track.heading_at(self, fraction: F64) -> F64 {
  step = @control.toward(@to, fraction).minus(@from.toward(@control, fraction))
  step.y.atan2(step.x).to_degrees()
}

// Returns the part of the curve between two fractions of it.
pub fn Track.part(self, first: F64, last: F64) -> Track {
  control = @from.toward(@control, first).toward(@control.toward(@to, first), last)
  Track { ..self, from: @point_at(first), control, to: @point_at(last) }
}
