// A thousand units make a cube of 100 m, so a posture's percentages are its meters.
fn berg_at(x: F64, y: F64, posture: Posture) -> Berg {
  Berg { id: 1, ice: 1000, posture, place: Point.from_meters(x, y) }
}

fn after(minutes: Int, take berg: Berg, pull: Point = Point {}) -> Berg {
  for minute in 0..minutes { berg.move(minute, pull) }
  berg
}

test "the same ice reaches deeper when it stands on end" {
  expect Posture.all.map(posture => berg_at(0.0, 0.0, posture).draft()) == [30, 70, 120]
  expect berg_at(0.0, 0.0, :flat).radius() == 96 * meter
}

test "a berg's side is the cube root of its ice, at every size that a season has" {
  for ice in 1..=2500 {
    berg = Berg { ..berg_at(0.0, 0.0, :flat), ice }
    expect F64(berg.side()) == (F64(ice) * 1000.0).cbrt().round()
  }
}

test "a shallow berg and a deep one leave the same place in opposite directions" {
  expect after(300, berg_at(2300.0, 1000.0, :flat)).place.x > 2700 * meter
  expect after(300, berg_at(2300.0, 1000.0, :upright)).place.x < 2200 * meter
}

test "a berg grounds on the first ledge that's shallower than its keel, and stays" {
  stranded = after(600, berg_at(1300.0, 640.0, :flat))
  expect stranded.is_aground() and depth_at(stranded.place) == 20
  expect after(600, stranded).place == stranded.place
}

test "a keel that just touches the bottom still floats" {
  berg = berg_at(2300.0, 630.0, :tilted)
  expect depth_at(berg.place) == 70 and not berg.is_aground()
  expect Berg { ..berg, ice: 1060 }.is_aground()
}

test "a grounded berg can be hauled off, but not further on" {
  stranded = berg_at(2300.0, 600.0, :upright)
  expect stranded.is_aground()
  expect after(60, stranded, pull: Point { y: -300 }).place == stranded.place
  expect not after(60, stranded, pull: Point { y: 300 }).is_aground()
}

test "a berg melts once an hour, and cracks before it gives way" {
  var berg = Berg { ..berg_at(2300.0, 1000.0, :flat), gives_way_at: 960 }
  expect not berg.is_cracking()
  for minute in 0..60 { _ = berg.melt(minute) }
  expect berg.ice == 988 and berg.is_cracking()
}

test "an odd amount splits into whole units, and the piece lies alongside" {
  var berg = Berg { ..berg_at(2300.0, 1000.0, :upright), ice: 1001 }
  piece = berg.split(50, 2, Point.from_meters(2300.0, 0.0))
  expect (berg.ice, piece.ice) == (501, 500)
  expect piece.place == Point.from_meters(2300.0, 919.0)
}

test "a piece doesn't land on the shore" {
  var berg = berg_at(2300.0, 520.0, :flat)
  expect berg.split(30, 2, Point.from_meters(2300.0, 0.0)).place == berg.place
}

test "rolling over turns a berg round" {
  var berg = berg_at(2300.0, 1000.0, :flat)
  expect berg.velocity(0).x > 0
  expect berg.roll(:upright)
  expect berg.velocity(0).x < 0
}

test "a berg can't stand up in shallow water, but it can lie down there" {
  var lying = berg_at(2300.0, 600.0, :flat), standing = berg_at(2300.0, 600.0, :upright)
  expect not lying.roll(:upright)
  expect standing.roll(:flat) and not standing.is_aground()
}
