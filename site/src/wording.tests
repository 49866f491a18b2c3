import ./rules/point { Point }
import ./rules/season_helpers { long_tows, place_at, run_to, seal_bank, season_at }

fn numbered(id: Int) -> Berg { Berg { id, ice: 1000, posture: :tilted, place: Point {} } }

test "bergs are listed as in a sentence" {
  expect names_of([numbered(4)]) == "berg 4"
  expect names_of([1, 2, 7].map(numbered)) == "bergs 1, 2 and 7"
}

test "reports give the figures from before and after" {
  berg = numbered(3)
  expect ice_report(Sighting { berg, change: :rolled(120) })
    == "Berg 3 rolled, from 120 m deep to 70 m."
  expect ice_report(Sighting { berg, change: :split(Berg { ..berg, ice: 401 }) })
    == "Berg 3 split into 1000 and 401 units."
  expect report(:sailing(Sailing { due: 1800, from: :south, outcome: :sailed(1801) }))
    == "The 06:00 left 1 minute late."
}

test "a berg's course is about how far it then goes in an hour, unless it's in tow" {
  var season = Season(:thaw, 1)
  expect course(season.ice.bergs[0], season) == "159 m an hour seaward"
  season.order_tow(2, place_at(3500.0, 1000.0))
  run_to(edit season, season.minute + 60)
  expect season.ice.bergs[0].place.in_meters().0.is_near(1080.0 + 159.0, 6.0)
  expect course(season.ice.bergs[1], season) == "in tow"
}

test "a sailing's outcome says how late it was" {
  expect outcome(Sailing { due: 660, from: :north, outcome: :sailed(682) }) == "Late by 22 min"
  expect outcome(Sailing { due: 660, from: :north, outcome: :sailed(660) }) == "On time"
}

// Returns the radio's calls about fuel, each with its time.
fn fuel_calls(season: Season) -> List<Text> {
  season.logbook.entries.filter_map(entry => {
    if entry.event is not :fuel(_) { return none }
    some("{time_of_day(entry.minute)} {try report(entry.event)}")
  })
}

test "the radio tells when a tug turns for home by itself, the depot runs dry or a ration comes" {
  season = season_at(:thaw, 1, 24 * 60 + 20, tows: long_tows)
  expect fuel_calls(season) == [
    "06:02 Walrus is low on fuel. It has dropped berg 4 and is running home.",
    "06:08 Puffin is low on fuel. It has dropped berg 3 and is running home.",
    "06:47 The depot has run dry.",
    "08:05 Puffin is low on fuel. It has dropped berg 3 and is running home.",
    "09:03 Walrus is low on fuel. It has dropped berg 4 and is running home.",
    "00:00 A ration of 600 liters has come to the depot.",
    "00:14 The depot has run dry.",
  ]
}

test "the radio says nothing of a Refuel" {
  var season = season_at(:thaw, 1, 150, tows: [(1, seal_bank)])
  season.refuel(:puffin)
  run_to(edit season, 300)
  expect fuel_calls(season).is_empty() and season.fleet.depot.liters == 540
}
