// The teacher's page, with the answer and the reasons for it.
import markup
import ./arrivals
import ./chart_picture
import ./decoys
import ./diary { Event }
import ./editions { Edition }
import ./geometry { Point }
import ./liveries
import ./pages { Paper, content_width, margin }
import ./puzzles { Puzzle }
import ./svg { Box, Font }
import ./timetables

const title = "Letters by Passing Ships: Key"

pub fn draw(puzzle: Puzzle, edition: Edition, paper: Paper) -> Text {
  Puzzle { chart, fleet, last_day, .. } = puzzle
  diary_area = pages.area_of(:diary, paper, 452.0)
  timetables_y = diary_area.y + diary_area.height + 38.0
  timetables_area = pages.area_of(:key_timetables, paper, timetables_y)
  pages.draw(paper, title, edition, [
    answer(puzzle),
    svg.placed(
      Point { x: margin, y: 128.0 },
      0.72,
      chart_picture.draw(chart, fleet, puzzle.answer),
    ),
    notes(puzzle, Point { x: 602.0, y: 142.0 }),
    pages.heading(margin, diary_area.y - 10.0, "The letter, day by day"),
    day_by_day(puzzle, diary_area),
    pages.heading(
      margin,
      timetables_y - 10.0,
      "The timetables, with each collection and drop marked",
    ),
    timetables.draw(chart, fleet, last_day, :answer(puzzle.answer), timetables_area),
  ])
}

fn answer(puzzle: Puzzle) -> Html {
  arrival =
    "The letter gets home to {puzzle.chart.name(puzzle.chart.home)} on day {puzzle.arrival_day()}."
  carriers = puzzle.answer.map(leg => puzzle.fleet[leg.ship].name).join(", then ")
  svg.group("answer", [
    svg.text(margin, 92.0, arrival, Font { size: 16.0, is_bold: true }),
    svg.text(margin, 113.0, "It goes by {carriers}. No other route is as quick.", Font {
      size: 14.0,
    }),
  ])
}

fn twist(puzzle: Puzzle) -> Text {
  Puzzle { chart, fleet, .. } = puzzle
  first = puzzle.answer[0]
  ship = fleet[first.ship].name
  if puzzles.goes_wrong_way(chart, fleet, first) {
    "Go the wrong way. {ship} takes the letter to {chart.name(first.dropped.island)}, which is farther from home than where it began."
  } else {
    "Let the first ship leave. The letter stays in its barrel until {ship} calls on day {first.collected.day}."
  }
}

// Says what becomes of a pupil's likeliest wrong start.
fn trap(puzzle: Puzzle) -> Text? {
  Puzzle { chart, fleet, .. } = puzzle
  decoy = try decoys.find(chart, fleet, puzzle.answer[0])
  ship = fleet[decoy.ship]
  arrival = arrivals.from_ship(fleet, chart.home, ship, decoy.day)
  latest_to_give = 2 * puzzle.last_day
  ending = if arrival <= latest_to_give {
    "gets there on day {arrival} at the earliest"
  } else {
    "still isn't there on day {latest_to_give}"
  }

  "{ship.name} sets off toward home on day {decoy.day}, but a letter that sails then {ending}."
}

fn notes(puzzle: Puzzle, corner: Point) -> Html {
  var paragraphs: List<(Text, Text)> = [("The twist", twist(puzzle))]
  if trap(puzzle) is some(words) { paragraphs.push(("The trap", words)) }

  var parts = List<Html>(), y = corner.y
  for (heading, words) in paragraphs {
    parts.push(pages.heading(corner.x, y, heading))
    y += 21.0
    for line in wrap(words, 31) {
      parts.push(svg.text(corner.x, y, line))
      y += 18.0
    }

    y += 22.0
  }

  svg.group("notes", parts)
}

fn wrap(words: Str, columns: Int) -> List<Text> {
  var lines = List<Text>()
  for word in words.words() {
    if edit lines.last() is some(line) and line.size + 1 + word.size <= columns {
      line.add(" {word}")
    } else {
      lines.push(word)
    }
  }

  lines
}

const row_width = (content_width - 12.0) / 2.0
const smallest_type = 10.0
const line_pitch = 11.5

// A day's words, as they're set in its row.
type Entry { lines: List<Text>, size: F64 }
  // It's at least 7 points. A size is in quarters of a millimetre, and a point is 1/72 of an inch.
  claim @size >= 7.0 / 72.0 * 25.4 * 4.0

// A long entry is set smaller to fit one line, or else takes several. A letter is about half as
// wide as tall, but a little wider in a list of ships.
fn Entry.new(words: Str) -> Entry {
  size = min(12.5, (row_width - 86.0) / (0.47 * F64(words.size)))
  if size >= smallest_type { return Entry { lines: [words], size } }
  Entry { lines: wrap(words, 54), size: smallest_type }
}

fn Entry.height(self) -> F64 { max(15.0, line_pitch * F64(@lines.size)) }

// Lists the days in two columns. A day aboard has its ship's color, and a day's wait has a barrel.
fn day_by_day(puzzle: Puzzle, area: Box) -> Html {
  events = diary.of(puzzle)
  entries = List.filled_by(events.size, day => Entry(events[day].describe(puzzle, day)))
  boxes = row_boxes(entries, area)
  svg.group(
    "diary",
    List.filled_by(
      events.size,
      day => diary_row(puzzle, day, events[day], entries[day], boxes[day]),
    ),
  )
}

// Each row has the height that its entry needs, and an equal share of what the fuller column
// spares.
fn row_boxes(entries: [Entry], area: Box) -> List<Box> {
  rows = entries.size.ceil_div(2)
  (left, right) = (entries[..rows], entries[rows..])
  needed = max(left.sum(entry => entry.height()), right.sum(entry => entry.height()))
  spare = (area.height - needed) / F64(rows)
  var boxes = List<Box>()
  for (x, column) in [(area.x, left), (area.x + area.width - row_width, right)] {
    var y = area.y
    for entry in column {
      height = entry.height() + spare
      boxes.push(Box { x, y, width: row_width, height })
      y += height
    }
  }

  boxes
}

fn diary_row(puzzle: Puzzle, day: Int, event: Event, entry: Entry, box: Box) -> Html {
  icon_at = Point { x: box.x + 62.0, y: box.y + box.height / 2.0 }
  (fill, icon) = match event.ship() {
    some(id) => (liveries.of(id).tint, liveries.boat(id, puzzle.fleet[id], icon_at))
    none => ("white", chart_picture.barrel(icon_at))
  }

  var parts: List<Html> = [
    svg.rect(box, fill, svg.rule_color),
    icon,
    svg.text(box.x + 6.0, box.baseline(), "Day {day}", Font { size: 12.0, is_bold: true }),
  ]

  Entry { lines, size } = entry
  first_y = icon_at.y + 0.36 * size - line_pitch * F64(lines.size - 1) / 2.0
  for i, line in lines {
    parts.push(svg.text(box.x + 83.0, first_y + line_pitch * F64(i), line, Font { size }))
  }

  svg.group("day", parts)
}
