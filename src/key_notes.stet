// The notes beside the key's chart, which explain the twist and the trap.
import markup
import ./arrivals
import ./decoys
import ./geometry { Point }
import ./pages
import ./puzzles { Puzzle }
import ./svg

// The key leaves 198 units between the notes' corner and the margin, and a character of ordinary
// type is about 6.4 wide.
const line_length = 31

const line_pitch = 18.0
const below_heading = 21.0
const paragraph_gap = 22.0

pub fn draw(puzzle: Puzzle, corner: Point) -> Html {
  var paragraphs: List<(Text, Text)> = [("The twist", twist(puzzle))]
  if trap(puzzle) is some(words) { paragraphs.push(("The trap", words)) }

  var parts = List<Html>(), y = corner.y
  for (heading, words) in paragraphs {
    parts.push(pages.heading(corner.x, y, heading))
    y += below_heading
    for line in svg.wrap(words, line_length) {
      parts.push(svg.text(corner.x, y, line))
      y += line_pitch
    }

    y += paragraph_gap
  }

  svg.group("notes", parts)
}

fn twist(puzzle: Puzzle) -> Text {
  Puzzle { chart, fleet, .. } = puzzle
  first = puzzle.answer[0]
  ship = fleet[first.ship].name
  if puzzles.goes_wrong_way(chart, fleet, first) {
    "Go the wrong way. {ship} takes the letter to {chart.name(first.dropped.island)}, which is farther from home than where it began."
  } else {
    "Let the first ship leave. The letter stays in its barrel until {ship} calls on day {first.collected.day}."
  }
}

// Says what becomes of a pupil's likeliest wrong start.
fn trap(puzzle: Puzzle) -> Text? {
  Puzzle { chart, fleet, .. } = puzzle
  decoy = try decoys.find(chart, fleet, puzzle.answer[0])
  ship = fleet[decoy.ship]
  arrival = arrivals.from_ship(fleet, chart.home, ship, decoy.day)
  latest_to_give = 2 * puzzle.last_day
  ending = if arrival <= latest_to_give {
    "gets there on day {arrival} at the earliest"
  } else {
    "still isn't there on day {latest_to_give}"
  }

  "{ship.name} sets off toward home on day {decoy.day}, but a letter that sails then {ending}."
}
