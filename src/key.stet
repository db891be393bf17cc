// The teacher's page, with the answer and the reasons for it.
import markup
import ./arrivals
import ./chart_picture
import ./decoys
import ./diary_picture
import ./editions { Edition }
import ./geometry { Point }
import ./pages { Paper, margin }
import ./puzzles { Puzzle }
import ./svg { Font }
import ./timetables

const title = "Letters by Passing Ships: Key"

pub fn draw(puzzle: Puzzle, edition: Edition, paper: Paper) -> Text {
  Puzzle { chart, fleet, last_day, .. } = puzzle
  diary_area = pages.area_of(:diary, paper, 452.0)
  timetables_y = diary_area.y + diary_area.height + 38.0
  timetables_area = pages.area_of(:key_timetables, paper, timetables_y)
  pages.draw(paper, title, edition, [
    answer(puzzle),
    svg.placed(
      Point { x: margin, y: 128.0 },
      0.72,
      chart_picture.draw(chart, fleet, puzzle.answer),
    ),
    notes(puzzle, Point { x: 602.0, y: 142.0 }),
    pages.heading(margin, diary_area.y - 10.0, "The letter, day by day"),
    diary_picture.draw(puzzle, diary_area),
    pages.heading(
      margin,
      timetables_y - 10.0,
      "The timetables, with each collection and drop marked",
    ),
    timetables.draw(chart, fleet, last_day, :answer(puzzle.answer), timetables_area),
  ])
}

fn answer(puzzle: Puzzle) -> Html {
  arrival =
    "The letter gets home to {puzzle.chart.name(puzzle.chart.home)} on day {puzzle.arrival_day()}."
  carriers = puzzle.answer.map(leg => puzzle.fleet[leg.ship].name).join(", then ")
  svg.group("answer", [
    svg.text(margin, 92.0, arrival, Font { size: 16.0, is_bold: true }),
    svg.text(margin, 113.0, "It goes by {carriers}. No other route is as quick.", Font {
      size: 14.0,
    }),
  ])
}

fn twist(puzzle: Puzzle) -> Text {
  Puzzle { chart, fleet, .. } = puzzle
  first = puzzle.answer[0]
  ship = fleet[first.ship].name
  if puzzles.goes_wrong_way(chart, fleet, first) {
    "Go the wrong way. {ship} takes the letter to {chart.name(first.dropped.island)}, which is farther from home than where it began."
  } else {
    "Let the first ship leave. The letter stays in its barrel until {ship} calls on day {first.collected.day}."
  }
}

// Says what becomes of a pupil's likeliest wrong start.
fn trap(puzzle: Puzzle) -> Text? {
  Puzzle { chart, fleet, .. } = puzzle
  decoy = try decoys.find(chart, fleet, puzzle.answer[0])
  ship = fleet[decoy.ship]
  arrival = arrivals.from_ship(fleet, chart.home, ship, decoy.day)
  latest_to_give = 2 * puzzle.last_day
  ending = if arrival <= latest_to_give {
    "gets there on day {arrival} at the earliest"
  } else {
    "still isn't there on day {latest_to_give}"
  }

  "{ship.name} sets off toward home on day {decoy.day}, but a letter that sails then {ending}."
}

fn notes(puzzle: Puzzle, corner: Point) -> Html {
  var paragraphs: List<(Text, Text)> = [("The twist", twist(puzzle))]
  if trap(puzzle) is some(words) { paragraphs.push(("The trap", words)) }

  var parts = List<Html>(), y = corner.y
  for (heading, words) in paragraphs {
    parts.push(pages.heading(corner.x, y, heading))
    y += 21.0
    for line in svg.wrap(words, 31) {
      parts.push(svg.text(corner.x, y, line))
      y += 18.0
    }

    y += 22.0
  }

  svg.group("notes", parts)
}
