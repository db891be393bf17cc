// The teacher's page, with the answer and the reasons for it.
import markup
import ./chart_picture
import ./diary_picture
import ./editions { Edition }
import ./geometry { Point }
import ./key_notes
import ./pages { Paper, margin }
import ./puzzles { Puzzle }
import ./svg { Font }
import ./timetables

const title = "Letters by Passing Ships: Key"

pub fn draw(puzzle: Puzzle, edition: Edition, paper: Paper) -> Text {
  Puzzle { chart, fleet, last_day, .. } = puzzle
  diary_area = pages.area_of(:diary, paper, 452.0)
  timetables_y = diary_area.y + diary_area.height + 38.0
  timetables_area = pages.area_of(:key_timetables, paper, timetables_y)
  pages.draw(paper, title, edition, [
    answer(puzzle),
    svg.placed(
      Point { x: margin, y: 128.0 },
      0.72,
      chart_picture.draw(chart, fleet, puzzle.answer),
    ),
    key_notes.draw(puzzle, Point { x: 602.0, y: 142.0 }),
    pages.heading(margin, diary_area.y - 10.0, "The letter, day by day"),
    diary_picture.draw(puzzle, diary_area),
    pages.heading(
      margin,
      timetables_y - 10.0,
      "The timetables, with each collection and drop marked",
    ),
    timetables.draw(chart, fleet, last_day, :answer(puzzle.answer), timetables_area),
  ])
}

fn answer(puzzle: Puzzle) -> Html {
  arrival =
    "The letter gets home to {puzzle.chart.name(puzzle.chart.home)} on day {puzzle.arrival_day()}."
  carriers = puzzle.answer.map(leg => puzzle.fleet[leg.ship].name).join(", then ")
  svg.group("answer", [
    svg.text(margin, 92.0, arrival, Font { size: 16.0, is_bold: true }),
    svg.text(margin, 113.0, "It goes by {carriers}. No other route is as quick.", Font {
      size: 14.0,
    }),
  ])
}
