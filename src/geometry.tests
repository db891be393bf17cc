fn segment(x1: F64, y1: F64, x2: F64, y2: F64) -> Segment {
  Segment { from: Point { x: x1, y: y1 }, to: Point { x: x2, y: y2 } }
}

test "the distance to a segment is to its nearest point" {
  expect segment(0.0, 0.0, 8.0, 0.0).distance_to(Point { x: 4.0, y: 2.0 }) == 2.0
  expect segment(0.0, 0.0, 8.0, 0.0).distance_to(Point { x: 11.0, y: 4.0 }) == 5.0
}

test "segments cross only in their middles" {
  rising = segment(0.0, 0.0, 4.0, 4.0)
  expect rising.crosses(segment(0.0, 4.0, 4.0, 0.0))
  expect not rising.crosses(segment(4.0, 4.0, 8.0, 0.0))
  expect not rising.crosses(segment(0.0, 9.0, 3.0, 6.0))
}
