// The rules that make a chart and a fleet a fair puzzle. A Puzzle can only be made here, so nothing
// that breaks them can be drawn.
import ./charts { Chart, is_visibly_farther }
import ./delivery { Errand, Leg, delivers, last_drop }
import ./ships { Call, Ship, is_next_call }

pub type Puzzle {
  pub readonly chart: Chart,
  pub readonly fleet: List<Ship>,
  pub readonly last_day: Int,  // The timetables run at least this far.
  pub readonly answer: List<Leg>,
}
  // The answer gets the letter home.
  claim @answer.size > 0 and delivers(@fleet, posting(@chart), @answer, @chart.home, @last_day)
  // Nothing else gets it home as early.
  claim every other: [Leg] {
    if is_as_quick(@chart, @fleet, other, @answer) { other == @answer }
  }
  // Always taking the next ship is slower, wherever the letter gets off.
  claim every other: [Leg] {
    if always_takes_next_ship(@fleet, posting(@chart), other) {
      not is_as_quick(@chart, @fleet, other, @answer)
    }
  }
  // The answer begins with a surprise.
  claim begins_wrong_way(@chart, @fleet, @answer[0])
    or not takes_next_ship(@fleet, posting(@chart), @answer[0])

pub type Flaw = undeliverable | several_answers | next_ship_wins | obvious_start

spec fn is_as_quick(chart: Chart, fleet: [Ship], legs: [Leg], answer: [Leg]) -> Bool {
  delivers(fleet, posting(chart), legs, chart.home, last_drop(posting(chart), answer).day)
}

// The ship's next island, and the one where it leaves the letter, are both farther from home.
pub spec fn begins_wrong_way(chart: Chart, fleet: [Ship], leg: Leg) -> Bool {
  ship = fleet.get(leg.ship) else return false
  is_visibly_farther(chart, leg.dropped.island, chart.start) and any next: Call {
    is_next_call(ship, leg.collected.day, next)
      and is_visibly_farther(chart, next.island, chart.start)
  }
}

// No ship calls between the day of the drop and the day on which this leg begins.
spec fn takes_next_ship(fleet: [Ship], drop: Call, leg: Leg) -> Bool {
  every day in drop.day + 1..leg.collected.day {
    every ship in fleet { ship.island_on(day) != drop.island }
  }
}

spec fn always_takes_next_ship(fleet: [Ship], posted: Call, legs: [Leg]) -> Bool {
  every i in 0..legs.size {
    takes_next_ship(fleet, last_drop(posted, legs[..i]), legs[i])
  }
}

pub fn Puzzle.new(chart: Chart, fleet: [Ship], last_day: Int) -> Puzzle {
  require chart.start != chart.home

  claim if succeeds {
    identical(result.chart, chart) and result.fleet == fleet and result.last_day == last_day
  }

  claim if succeeds {
    delivery.quickest(fleet, errand(chart, last_day)) is some(route) and result.answer == route.legs
  }

  route = delivery.quickest(fleet, errand(chart, last_day)) else fail Flaw.undeliverable
  if route.rivals > 0 { fail Flaw.several_answers }
  answer = route.legs
  if not lets_any_ship_leave(fleet, posting(chart), answer) { fail Flaw.next_ship_wins }
  if not goes_wrong_way(chart, fleet, answer[0])
      and not lets_ship_leave(fleet, posting(chart), answer[0]) {
    fail Flaw.obvious_start
  }

  Puzzle { chart, fleet, last_day, answer }
}

pub fn Puzzle.arrival_day(self) -> Int {
  claim result == last_drop(posting(@chart), @answer).day

  delivery.arrival_day(@answer)
}

// The letter is posted on the day before the timetables begin, so any ship can be its first.
pub fn posting(chart: Chart) -> Call {
  claim result.day == 0 and result.island == chart.start

  Call { day: 0, island: chart.start }
}

pub fn errand(chart: Chart, last_day: Int) -> Errand {
  Errand { posted: posting(chart), home: chart.home, last_day }
}

// The ship sets off away from home, and the letter is still that way when it's dropped off.
pub fn goes_wrong_way(chart: Chart, fleet: [Ship], leg: Leg) -> Bool {
  claim if result { begins_wrong_way(chart, fleet, leg) }

  fleet[leg.ship].call_after(leg.collected.day) is some(next)
    and chart.is_wrong_way(next.island)
    and chart.is_wrong_way(leg.dropped.island)
}

// A ship that could have collected the letter calls while it's waiting for this leg.
pub fn lets_ship_leave(fleet: [Ship], drop: Call, leg: Leg) -> Bool {
  claim result == not takes_next_ship(fleet, drop, leg)

  for day in drop.day + 1..leg.collected.day {
    if fleet.any(ship => ship.island_on(day) == drop.island) { return true }
  }

  false
}

pub fn lets_any_ship_leave(fleet: [Ship], posted: Call, legs: [Leg]) -> Bool {
  claim result == not always_takes_next_ship(fleet, posted, legs)

  for i, leg in legs {
    drop = if i == 0 { posted } else { legs[i - 1].dropped }
    if lets_ship_leave(fleet, drop, leg) { return true }
  }

  false
}

// A pupil who checks any one change of ships in the key finds nothing to object to.
pub proof fn no_change_is_impossible(puzzle: Puzzle, i: Int) {
  require 1 <= i < puzzle.answer.size

  claim puzzle.answer[i].collected.island == puzzle.answer[i - 1].dropped.island
  claim puzzle.answer[i].collected.day > puzzle.answer[i - 1].dropped.day
}
