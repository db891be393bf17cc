// Decides where the tracks meet the islands' coasts, so that every arrowhead shows whole.
import math { pi, tau }
import ./charts { Chart }
import ./geometry { Point }
import ./ships { IslandId }
import ./tracks { Track }

// An island is roughly an ellipse with these radii.
pub const island_radii = Point { x: 42.0, y: 32.0 }

// One end of a track. Its angle says how far around the island it is, in radians.
data Landing { track: Size, is_arrival: Bool, angle: F64 }

// The angle that it needs on either side. An arrowhead is wider than a line.
fn Landing.room(self) -> F64 {
  if @is_arrival { 0.21 } else { 0.06 }
}

// Returns the part of each track that's clear of the islands, with crowded ends moved apart.
pub fn offshore(chart: Chart, all_tracks: [Track]) -> List<Track> {
  var curves = all_tracks.map(each => trimmed(each))
  for id in 0..chart.islands.size {
    crowded = landings_at(chart, id, curves)
    for i, landing in spread(crowded) {
      step = on_coast(landing.angle).minus(on_coast(crowded[i].angle))
      edit curve = curves[landing.track]
      edit end = if landing.is_arrival { curve.to } else { curve.from }
      end = end.plus(step)
      curve.control = curve.control.plus(step.times(0.5))
    }
  }

  curves
}

fn trimmed(whole: Track) -> Track {
  var first = 0.0, last = 1.0
  while is_ashore(whole.point_at(first), whole.from) { first += 0.005 }
  while is_ashore(whole.point_at(last), whole.to) { last -= 0.005 }
  whole.part(first, last)
}

fn is_ashore(point: Point, middle: Point) -> Bool {
  step = point.minus(middle)
  (step.x / island_radii.x).powi(2) + (step.y / island_radii.y).powi(2) < 1.15
}

// These are in the order of their tracks out at sea, so spreading them also uncrosses the tracks.
fn landings_at(chart: Chart, island: IslandId, curves: [Track]) -> List<Landing> {
  middle = chart.islands[island].at
  var found = List<(F64, Landing)>()
  for track, curve in curves {
    is_arrival = curve.crossing.to == island
    if not is_arrival and curve.crossing.from != island { continue }
    at_sea = angle_around(middle, curve.point_at(0.5))
    at_coast = angle_around(middle, if is_arrival { curve.to } else { curve.from })
    angle = at_sea + (at_coast - at_sea + pi).floor_mod(tau) - pi  // It's within half a turn.
    found.push((at_sea, Landing { track, is_arrival, angle }))
  }

  found.sorted_by(each => each.0).map(each => each.1)
}

// Pushes neighbours apart until each has its room. That ends because they all fit in one turn.
fn spread(take landings: List<Landing>) -> List<Landing> {
  require landings.sum(landing => 2.0 * landing.room()) < tau

  loop {
    var is_settled = true
    for i in 0..landings.size {
      next = (i + 1) % landings.size
      gap = landings[next].angle - landings[i].angle + if next == 0 { tau } else { 0.0 }
      lack = landings[i].room() + landings[next].room() - gap
      if lack < 0.001 { continue }
      landings[i].angle -= lack / 2.0
      landings[next].angle += lack / 2.0
      is_settled = false
    }

    if is_settled { return landings }
  }
}

// The step from an island's middle to its coast.
pub fn on_coast(angle: F64) -> Point {
  Point { x: island_radii.x * angle.cos(), y: island_radii.y * angle.sin() }
}

fn angle_around(middle: Point, point: Point) -> F64 {
  step = point.minus(middle)
  (step.y / island_radii.y).atan2(step.x / island_radii.x)
}
