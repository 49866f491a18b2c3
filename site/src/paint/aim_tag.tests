import ../rules/calendar { day, hour }
import ../rules/forecast { Lookout }
import ../rules/point { Point }
import ../rules/season { Season }
import ../rules/season_helpers {
  anvil, at, berg_in, cod_ledge, long_tows, mid_channel, place_at, run_until, seal_bank, season_at,
  thaw_with,
}

fn tag_at(season: Season, id: Int, goal: Point) -> AimTag {
  AimTag.of(Plan(season, Lookout(season), berg_in(season, id), goal)) else panic("it's aimed")
}

fn words_at(season: Season, id: Int, goal: Point) -> Text { tag_at(season, id, goal).heading.words }

fn notes_at(season: Season, id: Int, goal: Point) -> List<Text> {
  tag_at(season, id, goal).notes.map(note => note.words)
}

test "the same aim blocks a sailing that another berg will hold, and misses one that leaves" {
  var season = season_at(:thaw, 44, 2 * day + 13 * hour)
  expect words_at(season, 13, place_at(1700.0, 907.0)) == "Blocks the 16:00"
  expect words_at(season, 30, mid_channel) == "Misses the ferry"
  season.order_tow(30, mid_channel)
  expect words_at(season, 13, place_at(1700.0, 907.0)) == "Misses the ferry"
}

test "an aim for a berg that's holding the ferry says so first, and then what else would follow" {
  // Berg 1 will be clear of the lane by 12:00, and berg 2 won't.
  season = season_at(:thaw, 1, 11 * hour + 10)
  expect words_at(season, 1, place_at(3000.0, 1000.0)) == "Delays the 11:00"
  expect words_at(season, 1, place_at(1500.0, 500.0)) == "Delays the 11:00. Runs aground"
  expect words_at(season, 1, place_at(2000.0, 1000.0)) == "Delays the 11:00. Blocks the 16:00"
  expect words_at(season, 2, place_at(3000.0, 1000.0)) == "Blocks the 11:00"
}

test "an aim says what a short tow burns, and warns that a long one would be broken off" {
  season = Season(:thaw, 1)
  expect words_at(season, 1, seal_bank) == "Runs aground"
  expect notes_at(season, 1, seal_bank) == ["Burns 190 liters"]
  expect notes_at(season, 4, place_at(600.0, 1000.0))[1] == "Would be broken off"
}

test "an aim that would pull a grounded berg further on says that it's stuck, and what that burns" {
  (season, uphill) = (Season(:thaw, 1), place_at(1180.0, 1450.0))
  expect berg_in(season, 5).is_aground()
  expect words_at(season, 5, uphill) == "Stuck that way"
  expect notes_at(season, 5, uphill) == ["Burns 70 liters"]
}

test "behind two long tows, an aim blocks the 11:00 and would wait for fuel, as its tag then says" {
  var season = thaw_with(long_tows)
  expect words_at(season, 2, anvil) == "Blocks the 11:00"
  expect notes_at(season, 2, anvil) == ["Burns 0 liters", "Would wait for fuel"]
  season.order_tow(2, anvil)
  expect Lookout(season).threat(season, season.ice.bergs[1]) == 11 * hour
}

test "an aim allows for a Hurry, and leaves what that burns out of its own figure" {
  var season = season_at(:thaw, 1, at(9, 15), tows: [(1, seal_bank), (4, cod_ledge)])
  season.refuel(:puffin)
  season.refuel(:walrus)
  expect words_at(season, 2, anvil) == "Blocks the 11:00"
  season.hurry(:puffin)
  expect words_at(season, 2, anvil) == "Runs aground"
  notes = notes_at(season, 2, anvil)

  // Puffin sets out with a full tank, and Walrus stays at home.
  season.order_tow(2, anvil)
  run_until(edit season, it => not it.fleet.orders.has(2))
  burned = 600 - season.fleet.tugs[0].fuel
  expect notes == ["Burns {(burned + 5) / 10 * 10} liters", "Would wait for fuel"]
}

test "a burn is given to the nearest 10 liters" {
  expect [4, 5, 194, 1195].map(liters => fuel_notes(Cost { liters })[0].words)
    == ["Burns 0 liters", "Burns 10 liters", "Burns 190 liters", "Burns 1,200 liters"]
}
