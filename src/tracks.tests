import ./fixtures { leg, row_of_islands, ship }

test "a ship that goes there and back has two tracks, either side of the lane" {
  [there, back] = lay(row_of_islands(), [ship("0.1.")]) else panic("expected two tracks")
  expect there.from == back.to and there.to == back.from
  expect there.point_at(0.5) == Point { x: 380.0, y: 183.0 } and there.heading_at(0.5) == 0.0
  expect back.point_at(0.5) == Point { x: 380.0, y: 217.0 } and back.heading_at(0.5) == 180.0
  expect there.part(0.25, 0.75).point_at(0.5) == there.point_at(0.5)
}

test "a leg follows its own ship's tracks, from the collection to the drop" {
  fleet = [ship("012"), ship("01")]
  followed =
    lay(row_of_islands(), fleet).filter(track => track.is_followed(fleet, leg(0, (2, 3), (1, 5))))
  expect followed.map(track => (track.ship, track.crossing.from)) == [(0, 0), (0, 2)]
}
