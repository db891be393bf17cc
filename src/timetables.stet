// Draws the ships' timetables, with a row for each stop and a column for each voyage.
import markup
import ./charts { Chart }
import ./delivery { Leg }
import ./geometry { Point }
import ./liveries
import ./sailings { most_stops }
import ./ships { Ship, ShipId }
import ./svg { Box, Font }

// What the timetables show.
pub type Filling =
  | every_voyage
  | first_voyages(Size)  // The rest are blank, for the pupil to work out.
  | answer(List<Leg>)    // Every voyage, with the calls at which the letter changes hands marked.

const gap = 12.0
const title_height = 24.0
const header_height = 16.0
const stop_width = 122.0

// Lays the timetables out in two columns, to fill the area.
pub fn draw(chart: Chart, fleet: [Ship], last_day: Int, filling: Filling, area: Box) -> Html {
  width = (area.width - gap) / 2.0
  pitch = (area.height + gap) / F64(fleet.size.ceil_div(2))
  svg.group("timetables", List.filled_by(fleet.size, id => {
    x = area.x + F64(id % 2) * (width + gap)
    y = area.y + F64(id / 2) * pitch
    timetable(chart, fleet[id], id, last_day, filling, Box { x, y, width, height: pitch - gap })
  }))
}

fn timetable(
  chart: Chart,
  ship: Ship,
  id: ShipId,
  last_day: Int,
  filling: Filling,
  box: Box,
) -> Html {
  voyages = last_day.ceil_div(ship.cycle())
  cell_width = (box.width - stop_width) / F64(voyages)
  row_height = (box.height - title_height - header_height) / F64(most_stops)
  rows_top = box.y + title_height + header_height

  small = Font { size: 10.0, color: svg.faint_ink }
  var header: List<Html> = [svg.text(box.x + 8.0, rows_top - 4.0, "Days for each voyage:", small)]
  for voyage in 0..voyages {
    x = box.x + stop_width + (F64(voyage) + 0.5) * cell_width
    header.push(svg.text(x, rows_top - 4.0, ordinal(voyage + 1), Font { ..small, anchor: :middle }))
  }

  var parts: List<Html> = [title_bar(ship, id, box), svg.group("voyages", header)]
  for row, call in ship.calls() {
    label = Box {
      x: box.x,
      y: rows_top + F64(row) * row_height,
      width: stop_width,
      height: row_height,
    }

    var cells: List<Html> = [
      svg.rect(label, "white", svg.rule_color),
      svg.text(label.x + 8.0, baseline(label), chart.name(call.island)),
    ]

    for voyage in 0..voyages {
      place = Box { ..label, x: label.x + stop_width + F64(voyage) * cell_width, width: cell_width }
      day = call.day + voyage * ship.cycle()
      cells.push(match filling {
        :every_voyage => cell(day, false, place)
        :first_voyages(count) => cell(if voyage < count { day } else { none }, false, place)
        :answer(legs) => cell(day, changes_hands(legs, id, day), place)
      })
    }

    parts.push(svg.group("stop", cells))
  }

  height = title_height + header_height + F64(ship.calls().size) * row_height
  parts.push(svg.rect(Box { ..box, height }, "none", liveries.of(id).color))
  svg.group("timetable", parts)
}

fn title_bar(ship: Ship, id: ShipId, box: Box) -> Html {
  livery = liveries.of(id)
  bar = Box { ..box, height: title_height }
  name_font = Font { size: 15.0, color: livery.color, is_bold: true, is_serif: true }
  svg.group("ship", [
    svg.rect(bar, livery.tint),
    liveries.boat(id, ship, Point { x: bar.x + 18.0, y: bar.y + title_height / 2.0 }),
    svg.text(bar.x + 42.0, baseline(bar), ship.name, name_font),
    svg.text(bar.x + bar.width - 8.0, baseline(bar), "repeats every {ship.cycle()} days", Font {
      anchor: :end,
    }),
  ])
}

fn cell(day: Int?, is_marked: Bool, box: Box) -> Html {
  frame = svg.rect(box, if is_marked { svg.highlight } else { "white" }, svg.rule_color)
  number = day else return frame
  font = Font { anchor: :middle, is_bold: is_marked }
  "{frame}{svg.text(box.x + box.width / 2.0, baseline(box), "{number}", font)}"
}

fn changes_hands(legs: [Leg], id: ShipId, day: Int) -> Bool {
  legs.any(leg => leg.ship == id and (leg.collected.day == day or leg.dropped.day == day))
}

fn baseline(box: Box) -> F64 { box.y + box.height / 2.0 + 4.5 }

// No timetable has as many as 21 voyages.
pub table ordinal(count: Int) -> Text {
  1    => "1st"
  2    => "2nd"
  3    => "3rd"
  else => "{count}th"
}
