// Times, places and seasons for the tests, with or without a page.
import ./berg { Berg }
import ./calendar { hour }
import ./point { Point }
import ./season { Season, first_minute }
import ./supply { Level }

// A time on the first day.
pub fn at(hours: Int, minutes: Int) -> Int { hours * hour + minutes }

// A place that's given in meters.
pub fn place_at(x: F64, y: F64) -> Point { Point.from_meters(x, y) }

// The middles of the four shoals, and some deep water on the glacier's side of the lane.
pub const old_moraine = place_at(1180.0, 1370.0)
pub const seal_bank = place_at(1700.0, 700.0)
pub const anvil = place_at(2950.0, 1340.0)
pub const cod_ledge = place_at(3350.0, 640.0)
pub const mid_channel = place_at(1500.0, 1000.0)

// A berg's number, and where it's to be towed.
pub type Tow = (Int, Point)

// As a season opens, these keep both tugs busy, and leave berg 3 waiting.
pub const three_tows: List<Tow> = [(1, seal_bank), (2, anvil), (3, old_moraine)]

// As a thaw opens, each of these takes more than a tank, and together they drain the depot.
pub const long_tows: List<Tow> = [(4, place_at(600.0, 1000.0)), (3, place_at(3000.0, 1000.0))]

// So berg 2 gets no tug until midnight.
pub const too_much: List<Tow> = long_tows + [(2, anvil)]

// Returns a season at this minute. Its only orders were these, as it opened.
pub fn season_at(level: Level, seed: Int, minute: Int, tows: [Tow] = []) -> Season {
  var season = Season(level, seed)
  for (berg, goal) in tows { season.order_tow(berg, goal) }
  run_to(edit season, minute)
  season
}

// Returns `?season=thaw&ice=1` as it opens, with these orders.
pub fn thaw_with(tows: [Tow]) -> Season { season_at(:thaw, 1, first_minute, tows: tows) }

// Runs to this minute, or to the season's end if that's sooner.
pub fn run_to(edit season: Season, minute: Int) {
  run_until(edit season, it => it.minute >= minute or it.is_over())
}

// The test fails if the season ends first.
pub fn run_until(edit season: Season, is_done: fn(Season) -> Bool) {
  while not is_done(season) {
    expect not season.is_over()
    season.pass_minute()
  }
}

pub fn berg_in(season: Season, id: Int) -> Berg { season.ice.find(id) else panic("it has gone") }
