import ./fixtures { leg, row_of_islands, ship }

test "the decoy is the first ship toward home that isn't the answer's" {
  fleet = [ship("03...."), ship("..01.."), ship(".02..."), ship("...0.1")]
  expect find(row_of_islands(), fleet, leg(2, (0, 2), (2, 3))) == Decoy { ship: 1, day: 3 }
  expect find(row_of_islands(), fleet[..1], leg(0, (0, 1), (3, 2))) is none
}

test "a decoy that only leads back to the answer's ship is no real choice" {
  decoy = Decoy { ship: 0, day: 1 }
  first = leg(1, (0, 2), (2, 3))
  expect not decoy.is_a_real_choice(row_of_islands(), [ship("01"), ship(".02")], first)
  fleet = [ship("01"), ship(".02"), ship("32"), ship("13")]
  expect decoy.is_a_real_choice(row_of_islands(), fleet, first)
}
