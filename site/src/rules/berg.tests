// A thousand units make a cube of 100 m, so a posture's percentages are its meters.
fn berg_at(x: F64, y: F64, posture: Posture) -> Berg {
  Berg { id: 1, ice: 1000, posture, place: Point.from_meters(x, y) }
}

fn after(minutes: Int, take berg: Berg, pull: Point = Point {}) -> Berg {
  for minute in 0..minutes { berg.move(minute, pull) }
  berg
}

test "the same ice reaches deeper when it stands on end" {
  expect Posture.all.map(posture => berg_at(0.0, 0.0, posture).draft()) == [30, 70, 120]
  expect berg_at(0.0, 0.0, :flat).radius() == 96 * meter
}

test "a shallow berg and a deep one leave the same place in opposite directions" {
  expect after(300, berg_at(2300.0, 1000.0, :flat)).place.x > 2700 * meter
  expect after(300, berg_at(2300.0, 1000.0, :upright)).place.x < 2200 * meter
}

test "a berg grounds on the first ledge that's shallower than its keel, and stays" {
  stranded = after(600, berg_at(1300.0, 640.0, :flat))
  expect stranded.is_aground() and depth_at(stranded.place) == 20
  expect after(600, stranded).place == stranded.place
}

test "a keel that just touches the bottom still floats" {
  berg = berg_at(2300.0, 630.0, :tilted)
  expect depth_at(berg.place) == 70 and not berg.is_aground()
  expect Berg { ..berg, ice: 1060 }.is_aground()
}

test "a grounded berg can be hauled off, but not further on" {
  stranded = berg_at(2300.0, 600.0, :upright)
  expect stranded.is_aground()
  expect after(60, stranded, pull: Point { y: -300 }).place == stranded.place
  expect not after(60, stranded, pull: Point { y: 300 }).is_aground()
}
