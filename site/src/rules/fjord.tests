fn depth(x: F64, y: F64) -> Depth { depth_at(Point.from_meters(x, y)) }

test "the mountains and the glacier are dry" {
  expect depth(2000.0, 100.0) == 0 and depth(2000.0, 1900.0) == 0
  expect depth(370.0, 1000.0) == 0 and depth(390.0, 1000.0) == 220
}

test "the bottom falls through every ledge from the shore to the middle" {
  var met = List<Depth>()
  for y in 435..1000 {
    ledge = depth(2300.0, F64(y))
    if met.last() != ledge { met.push(ledge) }
  }

  expect met == ledges
}

test "a deep channel runs from the glacier to the sea" {
  for x in 400..=4000 by 20 { expect depth(F64(x), across(F64(x), 0.5)) >= 160 }
}

test "each shoal rises to its own ledge" {
  expect shoals.map(shoal => depth(shoal.x, shoal.y)) == [20, 5, 20, 40]
}

test "a boat that's kept off the rocks is on the water" (x: u16, y: u16) {
  expect is_water(off_the_rocks(Point { x: Int(x) * 7, y: Int(y) * 4 }))
}
