import ./fixtures { ship }

// Island 2 is home in all of these.

fn aboard_first(fleet: [Ship], day: Int) -> Int { from_ship(fleet, 2, fleet[0], day) }

test "a letter that's dropped off at home has arrived" {
  expect from_barrel([ship("02")], 2, Call { day: 40, island: 2 }) == 40
}

test "a letter in a barrel misses that day's ship, however late the day" {
  expect from_barrel([ship("0.2..")], 2, Call { day: 0, island: 0 }) == 3
  expect from_barrel([ship("0.2..")], 2, Call { day: 996, island: 0 }) == 1003
}

test "home is found even if each wait and each ride takes most of a cycle" {
  expect from_barrel([ship("0...1"), ship("2..1..")], 2, Call { day: 1, island: 0 }) == 19
  expect from_barrel([ship("0...1"), ship("..21..")], 2, Call { day: 1, island: 0 }) == 21
}

test "a letter that's aboard gets off at the best call, which needn't be the next" {
  expect aboard_first([ship("013"), ship("....32")], 1) == 6
  expect aboard_first([ship("2.01")], 3) == 5
}

test "a letter that's aboard may stay aboard or change ships" {
  expect aboard_first([ship("01......2")], 1) == 9
  expect aboard_first([ship("01......2"), ship(".12.")], 1) == 7
}

test "a letter that's aboard can't get off where it has just been collected until it's back" {
  expect aboard_first([ship("0.1."), ship(".02")], 1) == 9
}
