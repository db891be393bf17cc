// The pupil's page. It's given none of the answer but a head start, if there is one, and
// package.stet keeps the solver from it.
import markup
import ./chart_picture
import ./charts { Chart }
import ./delivery { Leg }
import ./editions { Edition }
import ./geometry { Point }
import ./levels { Level }
import ./pages { Paper, margin }
import ./puzzles
import ./ships { Ship }
import ./svg { Box, Font }
import ./timetables { Filling }

const title = "Letters by Passing Ships"

const rules: List<Text> = [
  "A ship can collect the letter from a barrel only on a later day than it was dropped off, never on the same day.",
  "The letter may wait in a barrel while ships come and go. It may stay aboard past other islands, and into the next voyage.",
  "Each ship calls at its islands in order and then starts again, so add its number of days to find its next visit.",
]

// This is more than any answer needs, so the number of boxes gives nothing away.
const answer_columns = 5

claim every level: Level { levels.leg_range(level).1 < answer_columns }

table filling(level: Level) -> Filling {
  :easy   => :every_voyage
  :medium => :first_voyages(2)
  :hard   => :first_voyages(1)
}

pub fn draw(
  chart: Chart,
  fleet: [Ship],
  head_start: [Leg],
  edition: Edition,
  paper: Paper,
) -> Text {
  // No caller can have the sheet show the letter getting home.
  proved require every leg in head_start { leg.dropped.island != chart.home }

  area = pages.area_of(:sheet_timetables, paper, 616.0)
  route_y = area.y + area.height + 28.0
  pages.draw(paper, title, edition, [
    blank("Name", 560.0, pages.title_y, 44.0, 196.0),
    question(chart),
    svg.placed(Point { x: margin, y: 130.0 }, 1.0, chart_picture.draw(chart, fleet, [])),
    svg.group(
      "rules",
      List.filled_by(
        rules.size,
        i => svg.text(margin, 559.0 + 19.0 * F64(i), "{i + 1}. {rules[i]}"),
      ),
    ),
    timetables.draw(chart, fleet, edition.level.last_day, filling(edition.level), area),
    pages.heading(margin, route_y, "Your route"),
    blank("The letter gets home on day", 556.0, route_y, 182.0, 62.0),
    answer_boxes(
      pages.area_of(:answer_row, paper, route_y + 12.0),
      head_start.map(leg => column_for(chart, fleet, leg)),
    ),
  ])
}

fn question(chart: Chart) -> Html {
  story = "On day {puzzles.posting(chart).day} you drop a letter in the mail barrel at {chart.name(chart.start)}. Passing ships can carry it from barrel to barrel."
  ask = "How soon can it get home to {chart.name(chart.home)}, and which ships must carry it?"
  svg.group("question", [
    svg.text(margin, 92.0, story, Font { size: 14.0 }),
    svg.text(margin, 113.0, ask, Font { size: 14.0, is_bold: true }),
  ])
}

// A label, and a line to write on that starts this far to its right.
fn blank(label: Str, x: F64, y: F64, indent: F64, length: F64) -> Html {
  from = Point { x: x + indent, y: y + 2.0 }
  "{svg.text(x, y, label, Font { is_bold: true })}{svg.line(from, Point { ..from, x: from.x + length }, svg.ink)}"
}

// A leg's words, from the top of its column down.
fn column_for(chart: Chart, fleet: [Ship], leg: Leg) -> [Text; 4] {
  [fleet[leg.ship].name, "{leg.collected.day}", chart.name(leg.dropped.island), "{leg.dropped.day}"]
}

// The first columns are filled in with these words, and the rest are left for the pupil.
fn answer_boxes(top_row: Box, filled: [[Text; 4]]) -> Html {
  label_width = 110.0
  width = (top_row.width - label_width) / F64(answer_columns)
  var parts = List<Html>()
  for row, label in ["Ship", "Collects on day", "Drops it off at", "on day"] {
    line = Box { ..top_row, y: top_row.y + F64(row) * top_row.height }
    parts.push(svg.text(line.x + label_width - 8.0, line.baseline(), label, Font { anchor: :end }))

    for column in 0..answer_columns {
      box = Box { ..line, x: line.x + label_width + F64(column) * width, width }
      parts.push(svg.rect(box, "white", svg.rule_color))
      if row == 0 {
        parts.push(svg.text(box.x + 4.0, box.y + 11.0, timetables.ordinal(column + 1), Font {
          size: 9.0,
          color: svg.faint_ink,
        }))
      }

      if filled.get(column) is some(words) {
        parts.push(svg.text(box.x + width / 2.0, box.baseline(), words[row], Font {
          anchor: :middle,
        }))
      }
    }
  }

  svg.group("your-route", parts)
}
