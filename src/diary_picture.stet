// Draws the key's diary, with a row for each day.
import markup
import ./chart_picture
import ./diary { Event }
import ./geometry { Point }
import ./liveries
import ./pages
import ./puzzles { Puzzle }
import ./svg { Box, Font }

const column_gap = 12.0
const row_width = (pages.content_width - column_gap) / 2.0

// From its left, a row has the day's number, the middle of an icon and then the words, which stop
// just short of its border.
const day_indent = 6.0
const icon_indent = 62.0
const words_indent = 83.0
const words_width = row_width - words_indent - 3.0

const largest_type = 12.5
const smallest_type = 10.0
const line_pitch = 11.5
const shortest_row = 15.0

// A character's average width, as a fraction of the type's size.
const character_width = 0.47

// As many characters of the smallest type as fit in `words_width` at 0.53 of the size each. That's
// more than `character_width`, since the ships' names that make an entry so long are wider.
const wrapped_line_length = 54

// A day's words, as they're set in its row.
type Entry { lines: List<Text>, size: F64 }
  // It's at least 7 points. A size is in quarters of a millimetre, and a point is 1/72 of an inch.
  claim @size >= 7.0 / 72.0 * 25.4 * 4.0

// A long entry is set smaller to fit one line, or else takes several.
fn Entry.new(words: Str) -> Entry {
  size = min(largest_type, words_width / (character_width * F64(words.size)))
  if size >= smallest_type { return Entry { lines: [words], size } }
  Entry { lines: svg.wrap(words, wrapped_line_length), size: smallest_type }
}

fn Entry.height(self) -> F64 { max(shortest_row, line_pitch * F64(@lines.size)) }

// Lists the days in two columns. A day aboard has its ship's color, and a day's wait has a barrel.
pub fn draw(puzzle: Puzzle, area: Box) -> Html {
  events = diary.of(puzzle)
  entries = List.filled_by(events.size, day => Entry(events[day].describe(puzzle, day)))
  boxes = row_boxes(entries, area)
  svg.group(
    "diary",
    List.filled_by(
      events.size,
      day => diary_row(puzzle, day, events[day], entries[day], boxes[day]),
    ),
  )
}

// Each row has the height that its entry needs, and an equal share of what the fuller column
// spares.
fn row_boxes(entries: [Entry], area: Box) -> List<Box> {
  rows = entries.size.ceil_div(2)
  (left, right) = (entries[..rows], entries[rows..])
  needed = max(left.sum(entry => entry.height()), right.sum(entry => entry.height()))
  spare = (area.height - needed) / F64(rows)
  var boxes = List<Box>()
  for (x, column) in [(area.x, left), (area.x + area.width - row_width, right)] {
    var y = area.y
    for entry in column {
      height = entry.height() + spare
      boxes.push(Box { x, y, width: row_width, height })
      y += height
    }
  }

  boxes
}

fn diary_row(puzzle: Puzzle, day: Int, event: Event, entry: Entry, box: Box) -> Html {
  icon_at = Point { x: box.x + icon_indent, y: box.y + box.height / 2.0 }
  (fill, icon) = match event.ship() {
    some(id) => (liveries.of(id).tint, liveries.boat(id, puzzle.fleet[id], icon_at))
    none => ("white", chart_picture.barrel(icon_at))
  }

  var parts: List<Html> = [
    svg.rect(box, fill, svg.rule_color),
    icon,
    svg.text(box.x + day_indent, box.baseline(), "Day {day}", Font { size: 12.0, is_bold: true }),
  ]

  // The lines are centered on the icon. A capital's middle is 0.36 of the size above its baseline.
  Entry { lines, size } = entry
  first_y = icon_at.y + 0.36 * size - line_pitch * F64(lines.size - 1) / 2.0
  for i, line in lines {
    parts.push(svg.text(box.x + words_indent, first_y + line_pitch * F64(i), line, Font { size }))
  }

  svg.group("day", parts)
}
