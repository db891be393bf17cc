// Marks a class, and puts the marks into words.
import ./class_file { Section }
import ./marking { Loss, Mark, Mistake, Verdict }
import ./puzzles { Puzzle }

pub fn lines(sections: [Section]) -> List<Text> {
  var report = List<Text>(), verdicts = List<Verdict>()
  for section in sections {
    report.push("{section.edition.foot()}: home on day {section.puzzle.arrival_day()}.")
    for pupil in section.pupils {
      mark = marking.mark(section.puzzle, pupil.columns)
      report.append(pupil_lines(section.puzzle, pupil.name, mark))
      verdicts.push(mark.verdict)
    }
  }

  report.push(tally(verdicts))
  report
}

fn pupil_lines(puzzle: Puzzle, name: Str, mark: Mark) -> List<Text> {
  var parts: List<Text> = ["{name}: {verdict_words(puzzle, mark.verdict)}."]
  for loss in mark.losses { parts.push("  {loss_words(puzzle, loss)}") }
  if mark.verdict is :broken(_, mistake) { parts.push("  {mistake_words(puzzle, mistake)}") }
  parts
}

fn verdict_words(puzzle: Puzzle, verdict: Verdict) -> Text {
  match verdict {
    :right => "right"
    :late(days) => "late by {day_count(days)}"
    :unfinished(island) => "unfinished at {puzzle.chart.name(island)}"
    :broken(leg_number, _) => "broken in leg {leg_number}"
  }
}

fn loss_words(puzzle: Puzzle, loss: Loss) -> Text {
  move = match loss.move {
    :taking(ship, day) => "Taking {puzzle.fleet[ship].name} on day {day}"
    :getting_off(call) => "Getting off at {puzzle.chart.name(call.island)} on day {call.day}"
  }

  "{move} loses {day_count(loss.days)}."
}

fn mistake_words(puzzle: Puzzle, mistake: Mistake) -> Text {
  Puzzle { chart, fleet, .. } = puzzle
  match mistake {
    :already_home => "The letter is already home."
    :collects_too_soon(ship, day) => "{fleet[ship].name} can't collect it until after day {day}."
    :drops_too_soon(ship, day) => "{fleet[ship].name} can't drop it off until after day {day}."
    :elsewhere(ship, call) =>
      "{fleet[ship].name} isn't at {chart.name(call.island)} on day {call.day}."
  }
}

// `with_noun` would put a comma in 1000 days.
fn day_count(days: Int) -> Text {
  if days == 1 { "1 day" } else { "{days} days" }
}

fn tally(verdicts: [Verdict]) -> Text {
  right = verdicts.count(verdict => verdict is :right)
  late = verdicts.count(verdict => verdict is :late(_))
  unfinished = verdicts.count(verdict => verdict is :unfinished(_))
  broken = verdicts.count(verdict => verdict is :broken(_, _))
  "{verdicts.size} marked: {right} right, {late} late, {unfinished} unfinished, {broken} broken."
}
