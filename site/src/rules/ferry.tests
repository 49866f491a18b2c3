import ./point { Point }

// Its radius is 96 m.
fn berg_at(x: Int) -> Berg {
  Berg { id: 1, ice: 1000, posture: :flat, place: Point { x, y: 1000 * meter } }
}

// Runs a day in which the lane is blocked until the given minute.
fn day_blocked_until(cleared: Int) -> Ferry {
  var ferry = Ferry()
  for minute in 0..day {
    _ = ferry.pass_minute(minute, [berg_at(if minute < cleared { 2300 * meter } else { 0 })])
  }

  ferry
}

test "the timetable is the same each day" {
  expect List.filled_by(5, timetable) == [360, 660, 960, 1260, 1800]
}

test "a berg blocks the lane as soon as its edge touches it" {
  expect blocks_lane(berg_at(2094 * meter)) and not blocks_lane(berg_at(2094 * meter - 1))
  expect blocks_lane(berg_at(2506 * meter)) and not blocks_lane(berg_at(2506 * meter + 1))
}

test "with a clear lane the ferry goes back and forth on time" {
  ferry = day_blocked_until(0)
  expect ferry.count(:on_time) == 4
  expect ferry.log.map(it => it.from) == [:south, :north, :south, :north]
  expect ferry.under_way_since(1309) == 1260 and ferry.under_way_since(1310) is none
}

test "it waits up to an hour, and leaves the minute that the lane clears" {
  cleared = each(361, 420)
  first = day_blocked_until(cleared).log[0]
  expect first.outcome == :sailed(cleared) and first.verdict() == :late
}

test "after that the sailing is canceled, and the next leaves from the same quay" {
  ferry = day_blocked_until(421)
  expect ferry.log[0].outcome == :canceled([berg_at(2300 * meter)])
  expect ferry.log[1] == Sailing { due: 660, from: :south, outcome: :sailed(660) }
}
