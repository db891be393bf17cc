// Draws the chart: the sea, the ships' tracks and the islands, with its top left corner at 0, 0.
import markup
import math { tau }
import random { Rng }
import ./charts { Chart, Island }
import ./delivery { Leg }
import ./geometry { Point }
import ./landings { island_radii }
import ./liveries
import ./ships { IslandId, Ship }
import ./svg { Box, Font }
import ./tracks { Track }

const sea = "#eaf4f8"
const shallows = "#d2e9f0"
const wave_color = "#a5c8d6"
const sand = "#f7ecc9"
const coast_color = "#8d7a4a"

// The tracks that these legs follow are highlighted.
pub fn draw(chart: Chart, fleet: [Ship], legs: [Leg]) -> Html {
  all_tracks = tracks.lay(chart, fleet)
  curves = landings.offshore(chart, all_tracks)
  followed = curves.filter(each => legs.any(leg => each.is_followed(fleet, leg)))
  frame = Box { x: 0.0, y: 0.0, width: charts.width, height: charts.height }
  svg.group("chart", [
    svg.rect(frame, sea, svg.ink),
    svg.rect(
      Box { x: 4.0, y: 4.0, width: frame.width - 8.0, height: frame.height - 8.0 },
      "none",
      wave_color,
    ),
    ornaments(chart, all_tracks),
    svg.group("islands", List.filled_by(chart.islands.size, id => island(chart, id))),
    svg.group("route", followed.map(each => highlight(each))),
    svg.group("tracks", curves.map(each => track(each, fleet[each.ship]))),
  ])
}

fn track(curve: Track, ship: Ship) -> Html {
  livery = liveries.of(curve.ship)
  svg.group("track", [
    "<path d='{path_of(curve.part(0.0, 0.96))}' fill='none' stroke='{livery.color}' stroke-width='2' stroke-dasharray='{livery.dashes}'/>",
    "<path d='M0,0 L-10,-5 L-8,0 L-10,5 Z' transform='translate({svg.pair(curve.to)}) rotate({svg.number(curve.heading_at(1.0))})' fill='{livery.color}'/>",
    liveries.boat(curve.ship, ship, curve.point_at(0.42), curve.heading_at(0.42)),
  ])
}

fn highlight(curve: Track) -> Html {
  "<path d='{path_of(curve)}' fill='none' stroke='{svg.highlight}' stroke-width='16' stroke-linecap='round'/>\n"
}

fn path_of(curve: Track) -> Text {
  "M{svg.pair(curve.from)} Q{svg.pair(curve.control)} {svg.pair(curve.to)}"
}

fn island(chart: Chart, id: IslandId) -> Html {
  Island { name, at } = chart.islands[id]
  land = if id == chart.start { "#ffd98a" } else if id == chart.home { "#c9e6ae" } else { sand }
  coast = coastline(chart.islands[id])
  font = Font { size: 12.5, anchor: :middle, is_bold: true, is_serif: true }
  (word, kind) = name.cut(' ')
  var parts: List<Html> = [
    "<path d='{coast}' fill='none' stroke='{shallows}' stroke-width='14'/>",
    "<path d='{coast}' fill='{land}' stroke='{coast_color}' stroke-width='1.3'/>\n",
    svg.text(at.x, at.y + 5.0, word, font),
    svg.text(at.x, at.y + 18.0, kind else panic("an island's name has two words"), font),
  ]

  top = Point { ..at, y: at.y - 17.0 }
  if id == chart.start or id == chart.home {
    parts.push(banner(top, if id == chart.start { "START" } else { "HOME" }))
  } else {
    parts.push(barrel(top))
  }

  svg.group("island", parts)
}

// A smooth, uneven loop. Its shape comes from the name, so it's the same on the sheet and the key.
fn coastline(of: Island) -> Text {
  var rng = random.new(of.name.bytes.sum(byte => Int(byte)))
  count = 15
  corners = List.filled_by(count, i => {
    step = landings.on_coast(tau * F64(i) / F64(count))
    of.at.plus(step.times(0.86 + 0.3 * rng.float()))
  })

  var path = "M{svg.pair(corners[count - 1].toward(corners[0], 0.5))}"
  for i, corner in corners {
    path.add(" Q{svg.pair(corner)} {svg.pair(corner.toward(corners[(i + 1) % count], 0.5))}")
  }

  path + " Z"
}

fn banner(at: Point, word: Str) -> Html {
  ribbon: Html = "<path d='M-32,-9 H32 L27,-1 L32,7 H-32 L-27,-1 Z' transform='translate({svg.pair(at)})' fill='{svg.ink}'/>"
  font = Font { size: 11.0, color: "white", anchor: :middle, is_bold: true }
  "{ribbon}{svg.text(at.x, at.y + 3.0, word, font)}"
}

pub fn barrel(at: Point) -> Html {
  "<path d='M-5,-7 Q-8,0 -5,7 H5 Q8,0 5,-7 Z M-6.2,-3 H6.2 M-6.2,3 H6.2' transform='translate({svg.pair(at)})' fill='#cf9b5c' stroke='#5e3d1a'/>\n"
}

// Puts a compass rose in the widest open water, and waves wherever else there's room.
fn ornaments(chart: Chart, all_tracks: [Track]) -> Html {
  var busy = chart.islands.map(each => (each.at, island_radii.x + 8.0))
  for each in all_tracks {
    for step in 0..=20 { busy.push((each.point_at(F64(step) / 20.0), 12.0)) }
  }

  var rng = random.new(0)
  spots = List.filled_by(400, _ => open_sea_spot(edit rng))
  rose = spots.max_by(spot => room_at(spot, busy)) else panic("there are spots")
  var parts = List<Html>()
  if room_at(rose, busy) > 26.0 { parts.push(compass_rose(rose)) }
  busy.push((rose, 36.0))
  for spot in spots {
    if room_at(spot, busy) < 18.0 { continue }
    parts.push(
      "<path d='M{svg.pair(spot)} m-12,0 q4,4 8,0 q4,4 8,0 q4,4 8,0' fill='none' stroke='{wave_color}'/>\n"
    )
    busy.push((spot, 38.0))
  }

  svg.group("ornaments", parts)
}

fn open_sea_spot(edit rng: Rng) -> Point {
  x = 20.0 + rng.float() * (charts.width - 40.0)
  Point { x, y: 16.0 + rng.float() * (charts.height - 32.0) }
}

// The distance to the frame, or to the nearest of these circles.
fn room_at(spot: Point, circles: [(Point, F64)]) -> F64 {
  var room = min(min(spot.x, charts.width - spot.x), min(spot.y, charts.height - spot.y)) - 8.0
  for (middle, radius) in circles { room = min(room, spot.distance_to(middle) - radius) }
  room
}

fn compass_rose(at: Point) -> Html {
  north = svg.text(0.0, -21.0, "N", Font {
    size: 10.0,
    color: svg.faint_ink,
    anchor: :middle,
    is_serif: true,
  })

  """
    <g transform="translate({svg.pair(at)}) translate(0,3)">
    <g stroke="{svg.faint_ink}" stroke-width="0.7">
    <circle r="12" fill="none"/>
    <path d="M0,-19 L4,-4 L19,0 L4,4 L0,19 L-4,4 L-19,0 L-4,-4 Z" fill="white"/>
    <path d="M0,0 V-19 L4,-4 Z M0,0 H19 L4,4 Z M0,0 V19 L-4,4 Z M0,0 H-19 L-4,-4 Z" fill="{svg.faint_ink}"/>
    </g>{north}</g>

    """
}
