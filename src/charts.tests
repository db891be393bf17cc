import ./fixtures { row_of_islands }

test "the wrong way is visibly farther from home, and the right way visibly nearer" {
  var chart = row_of_islands()
  expect chart.is_wrong_way(3) and not chart.is_wrong_way(each(0, 1, 2))
  expect chart.is_right_way(each(1, 2)) and not chart.is_right_way(each(0, 3))

  chart.islands[3].at = Point { x: 280.0, y: 360.0 }
  expect not chart.is_wrong_way(3) and not chart.is_right_way(3)
}

test "no lane runs over an island" {
  expect row_of_islands().lanes() == [[1, 3], [0, 2], [1], [0]]
}

test "invented islands are apart, and the start has a wrong way" (seed: u32) {
  var rng = random.new(seed)
  count = each(6, 9)
  chart = invent(edit rng, count)
  expect chart.islands.size == count and chart.start != chart.home
  expect chart.lanes()[chart.start].any(island => chart.is_wrong_way(island))
  for b in 0..count {
    for a in 0..b { expect chart.distance(a, b) >= 155.0 }
  }
}

test "home can be kept three crossings from the start" {
  var rng = random.new(each(0..5))
  chart = invent(edit rng, 9, 3)
  lanes = chart.lanes()
  expect lanes[chart.start].all(
    island => island != chart.home and not lanes[island].has(chart.home)
  )
}

test "a gap of 15 mm is visible, and anything less isn't" {
  var chart = row_of_islands()
  for (gap, is_visible) in [(60.0, true), (59.9, false)] {
    chart.islands[3].at.x = 280.0 - gap
    chart.islands[1].at.x = 280.0 + gap
    expect chart.is_wrong_way(3) == is_visible and chart.is_right_way(1) == is_visible
  }
}
