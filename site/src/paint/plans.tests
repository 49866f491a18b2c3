import ../rules/calendar { day, hour }

fn thaw_at(seed: Int, minute: Int) -> Season {
  var season = Season(:thaw, seed)
  while season.minute < minute { season.pass_minute() }
  season
}

fn words_at(season: Season, id: Int, x: F64, y: F64) -> Text {
  berg = season.ice.find(id) else panic("it has gone")
  aim_tag(season, berg, Lookout(season).supposing(season, berg, Point.from_meters(x, y))).0
}

test "the same aim blocks a sailing that another berg will hold, and misses one that leaves" {
  var season = thaw_at(44, 2 * day + 13 * hour)
  expect words_at(season, 13, 1700.0, 907.0) == "Blocks the 16:00"
  expect words_at(season, 30, 1500.0, 1000.0) == "Misses the ferry"
  season.order_tow(30, Point.from_meters(1500.0, 1000.0))
  expect words_at(season, 13, 1700.0, 907.0) == "Misses the ferry"
}

test "an aim for a berg that's holding the ferry says so first, and then what else would follow" {
  // Berg 1 will be clear of the lane by 12:00, and berg 2 won't.
  season = thaw_at(1, 11 * hour + 10)
  expect words_at(season, 1, 3000.0, 1000.0) == "Delays the 11:00"
  expect words_at(season, 1, 1500.0, 500.0) == "Delays the 11:00. Runs aground"
  expect words_at(season, 1, 2000.0, 1000.0) == "Delays the 11:00. Blocks the 16:00"
  expect words_at(season, 2, 3000.0, 1000.0) == "Blocks the 11:00"
}

fn notes_at(season: Season, id: Int, x: F64, y: F64) -> List<Text> {
  berg = season.ice.find(id) else panic("it has gone")
  plan = Lookout(season).supposing(season, berg, Point.from_meters(x, y))
  fuel_notes(plan.on(id)?.cost else panic("it has no outlook")).map(note => note.0)
}

test "an aim says what a short tow burns, and warns that a long one would be broken off" {
  season = Season(:thaw, 1)
  expect words_at(season, 1, 1700.0, 700.0) == "Runs aground"
  expect notes_at(season, 1, 1700.0, 700.0) == ["Burns 190 liters"]
  expect notes_at(season, 4, 600.0, 1000.0)[1] == "Would be broken off"
}

test "behind two long tows, an aim blocks the 11:00 and would wait for fuel, as its tag then says" {
  var season = Season(:thaw, 1)
  season.order_tow(4, Point.from_meters(600.0, 1000.0))
  season.order_tow(3, Point.from_meters(3000.0, 1000.0))
  expect words_at(season, 2, 2950.0, 1340.0) == "Blocks the 11:00"
  expect notes_at(season, 2, 2950.0, 1340.0) == ["Burns 0 liters", "Would wait for fuel"]
  season.order_tow(2, Point.from_meters(2950.0, 1340.0))
  expect Lookout(season).threat(season, season.ice.bergs[1]) == 11 * hour
}

test "an aim allows for a Hurry, and leaves what that burns out of its own figure" {
  var season = Season(:thaw, 1)
  season.order_tow(1, Point.from_meters(1700.0, 700.0))
  season.order_tow(4, Point.from_meters(3350.0, 640.0))
  while season.minute < 9 * hour + 15 { season.pass_minute() }
  season.refuel(:puffin)
  season.refuel(:walrus)
  expect words_at(season, 2, 2950.0, 1340.0) == "Blocks the 11:00"
  season.hurry(:puffin)
  expect words_at(season, 2, 2950.0, 1340.0) == "Runs aground"
  notes = notes_at(season, 2, 2950.0, 1340.0)

  // Puffin sets out with a full tank, and Walrus stays at home.
  season.order_tow(2, Point.from_meters(2950.0, 1340.0))
  while season.fleet.orders.has(2) { season.pass_minute() }
  burned = 600 - season.fleet.tugs[0].fuel
  expect notes == ["Burns {(burned + 5) / 10 * 10} liters", "Would wait for fuel"]
}

test "a burn is given to the nearest 10 liters" {
  expect [4, 5, 194, 1195].map(liters => fuel_notes(Cost { liters })[0].0)
    == ["Burns 0 liters", "Burns 10 liters", "Burns 190 liters", "Burns 1,200 liters"]
}
