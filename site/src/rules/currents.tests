const column = Column { surface: Point { x: 300, y: 40 }, deep: Point { x: -200, y: 0 } }

test "shallow ice goes out, deep ice comes in, and ice in between stays put" {
  expect column.drift(10) == Point { x: 300, y: 40 }
  expect column.drift(50) == Point { x: 50, y: 20 }
  expect column.drift(62).x == 1
  expect column.drift(100) == Point { x: -75, y: 10 }
}

test "in mid-fjord, that holds at every state of the tide" {
  for minute in 0..745 by 15 {
    here = column_at(Point.from_meters(2300.0, 1000.0), minute)
    expect here.drift(45).x > 0 and here.drift(85).x < 0
  }
}

test "the outflow keeps even deep ice off the glacier's face" {
  expect column_at(Point.from_meters(420.0, 1000.0), 0).drift(200).x > 0
}
