import ./fixtures { ship }

test "a ship repeats its voyage, and isn't anywhere before day 1" {
  petrel = ship(".3.1.")
  expect petrel.cycle() == 5
  expect petrel.calls() == [Call { day: 2, island: 3 }, Call { day: 4, island: 1 }]
  expect petrel.island_on(each(2, 7, 5002)) == 3
  expect petrel.island_on(each(-3, 0, 1, 5, 6)) is none
}

test "the call after a voyage's last is the first of the next voyage" {
  expect ship(".3.1.").call_after(2) == Call { day: 4, island: 1 }
  expect ship(".3.1.").call_after(4) == Call { day: 7, island: 3 }
  expect ship("...").call_after(1) is none
}
