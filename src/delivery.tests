import ./fixtures { leg, ship }

// The letter starts on island 0, and island 2 is home.
fn errand_until(last_day: Int) -> Errand {
  Errand { posted: Call { day: 0, island: 0 }, home: 2, last_day }
}

test "a ship can't collect the letter on the day that it's dropped off" {
  expect quickest([ship("01..."), ship(".12")], errand_until(6))
    == Route { legs: [leg(0, (0, 1), (1, 2)), leg(1, (1, 5), (2, 6))], rivals: 0 }
}

test "the letter stays aboard past an island, and into the next voyage" {
  expect quickest([ship("2.01")], errand_until(20))
    == Route { legs: [leg(0, (0, 3), (2, 5))], rivals: 0 }
}

test "a later ship can be quicker" {
  expect quickest([ship("0.....2"), ship("..02")], errand_until(20))
    == Route { legs: [leg(1, (0, 3), (2, 4))], rivals: 0 }
}

test "two ships that get home together are rivals" {
  expect quickest([ship("0.2"), ship(".02")], errand_until(20))?.rivals == 1
}

test "a round trip during a wait is a rival" {
  expect quickest([ship("01"), ship("....02")], errand_until(20)) is some(route)
    and route.rivals > 0
}

test "there's no route if home can't be reached in time" {
  expect quickest([], errand_until(20)) is none
  expect quickest([ship("01"), ship("23")], errand_until(20)) is none
  expect quickest([ship("01..."), ship(".12")], errand_until(5)) is none
}
