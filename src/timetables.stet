// Draws the ships' timetables, with a row for each stop and a column for each voyage.
import markup
import ./charts { Chart }
import ./delivery { Leg }
import ./geometry { Point }
import ./liveries
import ./sailings { most_stops }
import ./ships { Call, IslandId, Ship, ShipId }
import ./svg { Box, Font }

// What the timetables show.
pub type Filling =
  | every_voyage
  | first_voyages(Size)  // The rest are blank, for the pupil to work out.
  | answer(List<Leg>)    // Every voyage, with the calls at which the letter changes hands marked.

// An island, and the day of the ship's call there on each voyage.
data Row { island: IslandId, days: List<Int> }

const gap = 12.0
const title_height = 24.0
const header_height = 16.0
const stop_width = 122.0

// Lays the timetables out in two columns, to fill the area.
pub fn draw(chart: Chart, fleet: [Ship], last_day: Int, filling: Filling, area: Box) -> Html {
  width = (area.width - gap) / 2.0
  pitch = (area.height + gap) / F64(fleet.size.ceil_div(2))
  svg.group("timetables", List.filled_by(fleet.size, id => {
    x = area.x + F64(id % 2) * (width + gap)
    y = area.y + F64(id / 2) * pitch
    timetable(chart, fleet[id], id, last_day, filling, Box { x, y, width, height: pitch - gap })
  }))
}

fn voyages_until(ship: Ship, last_day: Int) -> Int { last_day.ceil_div(ship.cycle()) }

fn rows_until(ship: Ship, last_day: Int) -> List<Row> {
  // A pupil is never shown a call that the ship doesn't make.
  claim every row in result {
    every day in row.days { ship.island_on(day) == row.island }
  }

  // Nor is any call left out, up to the last day.
  claim every day: Int {
    if day <= last_day and ship.island_on(day) is some(island) {
      any row in result { row.island == island and row.days.has(day) }
    }
  }

  calls = ship.calls()
  rows = calls.map(call => Row {
    island: call.island,
    days: List.filled_by(voyages_until(ship, last_day), voyage => call.day + voyage * ship.cycle()),
  })

  // A call is in the row of the same call on the first voyage, in the column for its own voyage.
  prove every day: Int {
    if day <= last_day and ship.island_on(day) is some(island) {
      any row in rows { row.island == island and row.days.has(day) }
    }
  } by {
    if ship.island_on(day) is some(island) {
      spec first = Call { day: (day - 1) % ship.voyage.size + 1, island }
      spec voyage = (day - 1) / ship.voyage.size
      if calls.find(first) is some(index) { prove rows[index].days[voyage] == day }
    }
  }

  rows
}

fn timetable(
  chart: Chart,
  ship: Ship,
  id: ShipId,
  last_day: Int,
  filling: Filling,
  box: Box,
) -> Html {
  rows = rows_until(ship, last_day)
  voyages = voyages_until(ship, last_day)
  cell_width = (box.width - stop_width) / F64(voyages)
  row_height = (box.height - title_height - header_height) / F64(most_stops)
  rows_top = box.y + title_height + header_height

  small = Font { size: 10.0, color: svg.faint_ink }
  var header: List<Html> = [svg.text(box.x + 8.0, rows_top - 4.0, "Days for each voyage:", small)]
  for voyage in 0..voyages {
    x = box.x + stop_width + (F64(voyage) + 0.5) * cell_width
    header.push(svg.text(x, rows_top - 4.0, ordinal(voyage + 1), Font { ..small, anchor: :middle }))
  }

  var parts: List<Html> = [title_bar(ship, id, box), svg.group("voyages", header)]
  for index, row in rows {
    label = Box {
      x: box.x,
      y: rows_top + F64(index) * row_height,
      width: stop_width,
      height: row_height,
    }

    var cells: List<Html> = [
      svg.rect(label, "white", svg.rule_color),
      svg.text(label.x + 8.0, label.baseline(), chart.name(row.island)),
    ]

    for voyage, day in row.days {
      place = Box { ..label, x: label.x + stop_width + F64(voyage) * cell_width, width: cell_width }
      cells.push(match filling {
        :every_voyage => cell(day, false, place)
        :first_voyages(count) => cell(if voyage < count { day } else { none }, false, place)
        :answer(legs) => cell(day, changes_hands(legs, id, day), place)
      })
    }

    parts.push(svg.group("stop", cells))
  }

  height = title_height + header_height + F64(rows.size) * row_height
  parts.push(svg.rect(Box { ..box, height }, "none", liveries.of(id).color))
  svg.group("timetable", parts)
}

fn title_bar(ship: Ship, id: ShipId, box: Box) -> Html {
  livery = liveries.of(id)
  bar = Box { ..box, height: title_height }
  name_font = Font { size: 15.0, color: livery.color, is_bold: true, is_serif: true }
  svg.group("ship", [
    svg.rect(bar, livery.tint),
    liveries.boat(id, ship, Point { x: bar.x + 18.0, y: bar.y + title_height / 2.0 }),
    svg.text(bar.x + 42.0, bar.baseline(), ship.name, name_font),
    svg.text(bar.x + bar.width - 8.0, bar.baseline(), "repeats every {ship.cycle()} days", Font {
      anchor: :end,
    }),
  ])
}

fn cell(day: Int?, is_marked: Bool, box: Box) -> Html {
  frame = svg.rect(box, if is_marked { svg.highlight } else { "white" }, svg.rule_color)
  number = day else return frame
  font = Font { anchor: :middle, is_bold: is_marked }
  "{frame}{svg.text(box.x + box.width / 2.0, box.baseline(), "{number}", font)}"
}

fn changes_hands(legs: [Leg], id: ShipId, day: Int) -> Bool {
  legs.any(leg => leg.ship == id and (leg.collected.day == day or leg.dropped.day == day))
}

// No timetable has as many as 21 voyages.
pub table ordinal(count: Int) -> Text {
  1    => "1st"
  2    => "2nd"
  3    => "3rd"
  else => "{count}th"
}
