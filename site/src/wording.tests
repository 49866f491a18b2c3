import ./rules/point { Point }

fn numbered(id: Int) -> Berg { Berg { id, ice: 1000, posture: :tilted, place: Point {} } }

test "bergs are listed as in a sentence" {
  expect names_of([numbered(4)]) == "berg 4"
  expect names_of([1, 2, 7].map(numbered)) == "bergs 1, 2 and 7"
}

test "reports give the figures from before and after" {
  berg = numbered(3)
  expect ice_report(Sighting { berg, change: :rolled(120) })
    == "Berg 3 rolled, from 120 m deep to 70 m."
  expect ice_report(Sighting { berg, change: :split(Berg { ..berg, ice: 401 }) })
    == "Berg 3 split into 1000 and 401 units."
  expect report(:sailing(Sailing { due: 1800, from: :south, outcome: :sailed(1801) }))
    == "The 06:00 left 1 minute late."
}

test "a berg's course is about how far it then goes in an hour, unless it's in tow" {
  var season = Season(:thaw, 1)
  expect course(season.ice.bergs[0], season) == "159 m an hour seaward"
  season.order_tow(2, Point.from_meters(3500.0, 1000.0))
  for _ in 0..60 { season.pass_minute() }
  expect season.ice.bergs[0].place.in_meters().0.is_near(1080.0 + 159.0, 6.0)
  expect course(season.ice.bergs[1], season) == "in tow"
}

test "a sailing's outcome says how late it was" {
  expect outcome(Sailing { due: 660, from: :north, outcome: :sailed(682) }) == "Late by 22 min"
  expect outcome(Sailing { due: 660, from: :north, outcome: :sailed(660) }) == "On time"
}
