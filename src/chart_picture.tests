import ./geometry { Segment }
import ./levels { Level }
import ./sailings

// Six ships that all call at one island, with up to two tracks in a lane, as the search allows.
// A ship that finds no free lane there goes anywhere else.
fn crowded_fleet(edit rng: Rng, chart: Chart) -> List<Ship> {
  lanes = chart.lanes()
  hub = lanes.find_max_by(exits => exits.size) else panic("there are islands")
  var fleet = List<Ship>()
  for attempt in 0..200 {
    ship = Ship { name: "Petrel", voyage: sailings.invent(edit rng, chart, lanes) }
    used = (fleet + [ship]).flat_map(each => each.crossings()).map(crossing => crossing.lane())
    has_room = used.all(lane => used.count(other => other == lane) <= 2)
    if fleet.size < 6 and has_room and (ship.serves(hub) or attempt >= 150) { fleet.push(ship) }
  }

  fleet
}

// The numbers in the attribute of an element that begins like this.
fn numbers_after(element: Str, opening: Str) -> List<F64> {
  rest = element.cut_text(opening).1 else panic("the attribute is missing")
  rest.cut('\'').0
    .split_in(ascii_set(" ,()"))
    .filter_map(word => { word.trim_chars(ascii_set("LQ")).to_float() })
}

fn points(numbers: [F64]) -> List<Point> {
  numbers.chunks(2).map(pair => Point { x: pair[0], y: pair[1] })
}

fn joined(corners: [Point]) -> List<Segment> {
  List.filled_by(corners.size - 1, i => Segment { from: corners[i], to: corners[i + 1] })
}

// A track's line and the outline of its arrowhead, as they're drawn.
data Drawn { line: List<Segment>, arrowhead: List<Segment> }

fn read_track(source: Str) -> Drawn {
  [_, line, arrow, ..] = source.split_text("<path").list() else panic("it has a line and an arrow")
  [a, b, c] = points(numbers_after(line, " d='M")) else panic("the line is one curve")
  [x, y, degrees] = numbers_after(arrow, "transform='") else panic("the arrow is moved and turned")
  (sin, cos) = (degrees.to_radians().sin(), degrees.to_radians().cos())
  corners = points(numbers_after(arrow, " d='M"))
    .map(at => Point { x: x + cos * at.x - sin * at.y, y: y + sin * at.x + cos * at.y })
  fractions = List.filled_by(13, i => F64(i) / 12.0)
  Drawn {
    line: joined(fractions.map(t => a.toward(b, t).toward(b.toward(c, t), t))),
    arrowhead: joined(corners + [corners[0]]),
  }
}

fn gap_between(shape: [Segment], other: [Segment]) -> F64 {
  var gap = F64.infinity()
  for a in shape {
    for b in other {
      if a.crosses(b) { return 0.0 }
      gap = min(gap, min(a.distance_to(b.from), a.distance_to(b.to)))
      gap = min(gap, min(b.distance_to(a.from), b.distance_to(a.to)))
    }
  }

  gap
}

test "every arrowhead has clear water between it and any other track" (seed: u32) {
  var rng = random.new(seed)
  chart = charts.invent(edit rng, each(Level.all).islands)
  fleet = crowded_fleet(edit rng, chart)
  picture = draw(chart, fleet, [])
  drawn = picture.text().split_text("<g class='track'>").list()[1..].map(each => read_track(each))
  expect drawn.size == fleet.sum(ship => ship.crossings().size)
  for i, one in drawn {
    for j, other in drawn {
      if i == j { continue }
      expect gap_between(one.arrowhead, other.arrowhead) >= 1.0
      expect gap_between(one.arrowhead, other.line) >= 2.0  // Half of this is the line's own width.
    }
  }
}
