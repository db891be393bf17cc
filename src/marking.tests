import ./fixtures { two_ships }

// In all of these, the letter starts on island 0, and island 2 is home.

// Each leg is in the sheet's order: a ship, a day, an island and a day.
fn marked(legs: [(ShipId, Int, IslandId, Int)]) -> Mark {
  mark(
    two_ships(),
    legs.map(((id, first_day, island, day)) => Column {
      ship: id,
      first_day,
      end: Call { day, island },
    }),
  )
}

fn elsewhere(id: ShipId, island: IslandId, day: Int) -> Mistake {
  :elsewhere(id, Call { day, island })
}

test "a route with no mistake is right, late or unfinished" {
  expect marked([(1, 3, 2, 5)]).verdict == :right
  expect marked([(0, 1, 2, 7)]).verdict == :late(2)
  expect marked([(0, 1, 1, 2)]).verdict == :unfinished(1)
  expect marked([]).verdict == :unfinished(0)
}

test "a ship has to be where the letter is, and where it's dropped off" {
  expect marked([(1, 4, 2, 5)]).verdict == :broken(1, elsewhere(1, 0, 4))
  expect marked([(1, 3, 1, 5)]).verdict == :broken(1, elsewhere(1, 1, 5))
  expect marked([(0, 1, 1, 2), (1, 3, 2, 5)]).verdict == :broken(2, elsewhere(1, 1, 3))
}

test "a day that's too soon comes before a ship that's elsewhere" {
  expect marked([(1, 0, 2, 5)]).verdict == :broken(1, :collects_too_soon(1, 0))
  expect marked([(0, 1, 0, 8), (1, each(7, 8), 2, 10)]).verdict
    == :broken(2, :collects_too_soon(1, 8))
  expect marked([(1, 3, each(0, 2), each(2, 3))]).verdict == :broken(1, :drops_too_soon(1, 3))
}

test "a letter that's home comes before any other mistake" {
  expect marked([(1, 3, 2, 5), (0, each(1, 7), 0, 8)]).verdict == :broken(2, :already_home)
  expect marked([(1, 3, 2, 5), (1, 10, 0, 13)]).verdict == :broken(2, :already_home)
}

test "a collection's mistake comes before its drop's, and only the first one counts" {
  expect marked([(1, 4, 2, 4), (0, 0, 0, 0)]).verdict == :broken(1, elsewhere(1, 0, 4))
}

test "the letter stays aboard where a leg carries straight on, even at home" {
  expect marked([(1, 3, 3, 4), (1, 4, 2, 5)]).verdict == :right
  expect marked([(1, 3, 2, 5), (1, 5, 0, 8)]).verdict == :unfinished(0)
  expect marked([(1, 3, 2, 5), (1, 5, 0, 8), (1, 8, 2, 10)]).verdict == :late(5)
}

test "a stop where the letter stays aboard is checked like a drop" {
  expect marked([(1, 3, 1, 4), (1, 4, 2, 5)]).verdict == :broken(1, elsewhere(1, 1, 4))
  expect marked([(1, 3, 0, 3), (1, 3, 2, 5)]).verdict == :broken(1, :drops_too_soon(1, 3))
  expect marked([(1, 3, 3, 4), (1, 4, 3, 4)]).verdict == :broken(2, :drops_too_soon(1, 4))
}

fn taking(id: ShipId, day: Int, days: Int) -> Loss { Loss { move: :taking(id, day), days } }

fn getting_off(island: IslandId, day: Int, days: Int) -> Loss {
  Loss { move: :getting_off(Call { day, island }), days }
}

test "the key's delivery loses nothing, and neither does a letter that's never collected" {
  expect marked([(1, 3, 2, 5)]).losses == [] and marked([]).losses == []
}

test "each collection and drop loses the days by which it puts back the earliest arrival" {
  expect marked([(0, 1, 2, 7)]).losses == [taking(0, 1, 2)]
  expect marked([(1, 3, 2, 10)]).losses == [getting_off(2, 10, 5)]
  expect marked([(0, 1, 1, 2), (0, 9, 2, 14)])
    == Mark { verdict: :late(9), losses: [taking(0, 1, 2), getting_off(1, 2, 7)] }
}

test "staying aboard past home is put down to the drop that follows" {
  expect marked([(1, 3, 2, 5), (1, 5, 0, 8), (1, 8, 2, 10)]).losses == [getting_off(2, 10, 5)]
}

test "a broken route keeps the losses before its mistake, and has no others" {
  expect marked([(0, 1, 2, 6)]).losses == [taking(0, 1, 2)]
  expect marked([(0, 2, 2, 7)]).losses == []
  expect marked([(1, 3, 3, 4), (1, 4, 2, 6)]).losses == []
}

test "a loss is found however far past the last day it is" {
  expect marked([(1, 998, 3, 999)]).losses == [taking(1, 998, 995), getting_off(3, 999, 5)]
}
