// Invents the islands, and the sea lanes that ships may follow between them.
import random { Rng }
import ./geometry { Point, Segment }
import ./names
import ./ships { IslandId }

pub const width = 760.0
pub const height = 400.0

// These leave room to draw each island, and the ships' tracks between them.
const side_margin = 72.0
const top_margin = 54.0
const island_spacing = 155.0
const lane_clearance = 76.0
const longest_lane = 400.0

// An island counts as farther from home only if it's by this much, which is plain without a ruler.
pub const visible_gap = 60.0

pub data Island { name: Text, at: Point }
pub data Chart { islands: List<Island>, start: IslandId, home: IslandId }

// For each island, the islands that a ship can sail straight to.
pub type Lanes = List<List<IslandId>>

pub fn Chart.name(self, island: IslandId) -> Str { @islands[island].name }

pub fn Chart.distance(self, a: IslandId, b: IslandId) -> F64 {
  @islands[a].at.distance_to(@islands[b].at)
}

// The first island is at least 15 mm farther from home than the second, in a straight line. This
// shares nothing with the code that measures, so that a slip there can't change the claims too.
pub spec fn is_visibly_farther(chart: Chart, far: IslandId, near: IslandId) -> Bool {
  home = chart.islands.get(chart.home) else return false
  a = chart.islands.get(far) else return false
  b = chart.islands.get(near) else return false
  straight_line(a.at, home.at) >= straight_line(b.at, home.at) + 60.0
}

spec fn straight_line(a: Point, b: Point) -> F64 {
  ((a.x - b.x) * (a.x - b.x) + (a.y - b.y) * (a.y - b.y)).sqrt()
}

// Sailing from the start to this island takes the letter away from home.
pub fn Chart.is_wrong_way(self, island: IslandId) -> Bool {
  claim result == is_visibly_farther(self, island, @start)

  @distance(island, @home) >= @distance(@start, @home) + visible_gap
}

// Sailing from the start to this island takes the letter toward home.
pub fn Chart.is_right_way(self, island: IslandId) -> Bool {
  claim result == is_visibly_farther(self, @start, island)

  @distance(island, @home) + visible_gap <= @distance(@start, @home)
}

// Returns a chart with home at one side, and a start from which there's a right and a wrong way.
// It takes at least this many crossings to sail from one to the other.
pub fn invent(edit rng: Rng, island_count: Size, crossings: Size = 2) -> Chart {
  loop {
    places = scatter(edit rng, island_count) else continue
    side = if rng.chance(0.5) { 1.0 } else { -1.0 }
    home = places.find_max_by(place => side * place.x) else panic("there are islands")
    island_names = names.for_islands(edit rng, island_count)
    islands = List.filled_by(island_count, i => Island { name: island_names[i], at: places[i] })
    var chart = Chart { islands, start: home, home }
    lanes = chart.lanes()
    if lanes.any(neighbours => neighbours.size < 2) { continue }
    for start in 0..island_count {
      chart.start = start
      if is_good_start(chart, lanes, crossings) { return chart }
    }
  }
}

fn is_good_start(chart: Chart, lanes: Lanes, crossings: Size) -> Bool {
  exits = lanes[chart.start]
  var nearby = copy exits
  for _ in 2..crossings { nearby += nearby.flat_map(island => lanes[island]) }

  not nearby.has(chart.home)
    and exits.any(island => chart.is_wrong_way(island))
    and exits.any(island => chart.is_right_way(island))
}

// Puts each island at the loneliest of a few random places. Returns none if that's too crowded.
fn scatter(edit rng: Rng, count: Size) -> List<Point>? {
  var places = List<Point>()
  for _ in 0..count {
    choices = List.filled_by(20, _ => random_place(edit rng))
    place = try choices.max_by(choice => room_around(choice, places))
    if room_around(place, places) < island_spacing { return none }
    places.push(place)
  }

  places
}

fn random_place(edit rng: Rng) -> Point {
  x = side_margin + rng.float() * (width - 2.0 * side_margin)
  y = top_margin + rng.float() * (height - 2.0 * top_margin)
  Point { x, y }
}

fn room_around(place: Point, others: [Point]) -> F64 {
  others.map(other => place.distance_to(other)).min() else F64.infinity()
}

// Lays lanes, shortest first, wherever they keep clear of the other islands and lanes.
pub fn Chart.lanes(self) -> Lanes {
  var pairs = List<(IslandId, IslandId)>()
  for b in 0..@islands.size {
    for a in 0..b {
      if @distance(a, b) <= longest_lane and @is_open_water(a, b) { pairs.push((a, b)) }
    }
  }

  var lanes = List.filled(@islands.size, List<IslandId>()), laid = List<Segment>()
  for (a, b) in pairs.sorted_by(pair => @distance(pair.0, pair.1)) {
    lane = @line(a, b)
    if laid.any(other => other.crosses(lane)) { continue }
    laid.push(lane)
    lanes[a].push(b)
    lanes[b].push(a)
  }

  lanes
}

pub fn Chart.line(self, from: IslandId, to: IslandId) -> Segment {
  Segment { from: @islands[from].at, to: @islands[to].at }
}

fn Chart.is_open_water(self, a: IslandId, b: IslandId) -> Bool {
  for id, island in @islands {
    if id != a and id != b and @line(a, b).distance_to(island.at) < lane_clearance { return false }
  }

  true
}
