import ./berg { Berg }
import ./currents { column_at }
import ./ferry { Verdict }
import ./fjord
import ./point { meter }
import ./season_helpers { anvil, place_at, run_to, seal_bank, season_at }

test "left alone, the opening ice lets the first sailing go and cancels the second" {
  season = season_at(each(Level.thaw, Level.surge), each(1..6), 12 * hour)
  expect season.ferry.log.map(it => it.verdict()) == [:on_time, :canceled]
}

test "putting the two nearest bergs aground saves the second sailing" {
  season = season_at(:thaw, 1, 11 * hour, tows: [(1, seal_bank), (2, anvil)])
  expect season.ferry.count(:on_time) == 2
  expect season.ice.bergs[0].is_aground() and season.ice.bergs[1].is_aground()
  expect season.logbook.tracks.count((_, track) => track.any(fix => fix.is_towed)) == 2
}

// The lane is from 2190 to 2410 m.
fn is_in_lane(berg: Berg) -> Bool {
  (berg.place.x - 2300 * meter).abs() <= 110 * meter + berg.radius()
}

test "each sailing leaves in the first clear minute of its hour, or is canceled in the last" {
  set_time_limit(60s)
  var season = Season(:midsummer, 2), settled = 0
  for midnight in 0..5 * day by day {
    for due in [6, 11, 16, 21].map(hours => midnight + hours * hour) {
      run_to(edit season, due - 1)
      for minute in due..=due + 60 {
        expect season.ferry.log.size == settled
        season.pass_minute()
        in_lane = season.ice.bergs.filter(is_in_lane)
        if not in_lane.is_empty() and minute < due + 60 { continue }
        expect season.ferry.log[settled].outcome
          == if in_lane.is_empty() { :sailed(minute) } else { :canceled(in_lane) }
        break
      }

      settled += 1
    }
  }

  expect Verdict.all.all(verdict => season.ferry.count(verdict) > 0)
}

test "a season ends with every sailing settled, and then nothing moves" {
  var season = season_at(:thaw, 1, 9 * day)
  expect season.minute == 3 * day - 1 and season.ferry.log.size == 12 and season.next_due() is none
  ended = copy season
  season.order_tow(season.ice.bergs[0].id, Point {})
  season.pass_minute()
  expect (season.minute, season.ice, season.fleet) == (ended.minute, ended.ice, ended.fleet)
}

test "every berg has an unbroken track, to where it is or was last seen" {
  season = season_at(:thaw, 2, 3 * day)
  var last_seen = Map.of(season.ice.bergs, berg => (berg.id, berg.place))
  for entry in season.logbook.entries {
    if entry.event is :sighting(seen) and seen.change is :melted | :went_to_sea {
      last_seen[seen.berg.id] = seen.berg.place
    }
  }

  expect season.logbook.tracks.size == last_seen.size
  for id, track in season.logbook.tracks {
    expect track.last()?.place == last_seen.get(id)
    for i in 1..track.size { expect track[i].minute - track[i - 1].minute <= 20 }
  }
}

test "in each minute, the bergs that the logbook has aground are just those that are" {
  set_time_limit(120s)
  var season = Season(:thaw, each(1, 6, 19)), said_aground = Set<Int>(), entries_read = 0
  while not season.is_over() {
    for entry in season.logbook.entries[entries_read..] {
      :sighting(seen) = entry.event else continue
      if seen.change is not :grounded and seen.change is not :refloated { continue }

      // None runs aground twice over, or floats off without having grounded.
      expect said_aground.has(seen.berg.id) == (seen.change == :refloated)
      if not said_aground.add(seen.berg.id) { _ = said_aground.swap_remove(seen.berg.id) }
    }

    entries_read = season.logbook.entries.size
    expect season.ice.bergs.all(berg => berg.is_aground() == said_aground.has(berg.id))
    season.pass_minute()
  }
}

fn plain_drift(berg: Berg, minute: Int) -> Point {
  (column, draft) = (column_at(berg.place, minute), berg.draft())
  if fjord.depth_at(berg.place) < draft { return Point {} }
  var total = Point {}
  for depth in 1..=draft {
    total = total.plus(if depth <= 25 { column.surface } else { column.deep })
  }

  Point { x: total.x / draft, y: total.y / draft }
}

test "in each minute of two days, each berg lies aground or moves with the water that it reaches" {
  set_time_limit(60s)
  var season = Season(:thaw, 3)
  while season.minute < 2 * day {
    before = copy season.ice.bergs
    season.pass_minute()
    for berg in before {
      moved = (season.ice.find(berg.id) else continue).place.minus(berg.place)
      expect moved == plain_drift(berg, season.minute)
    }
  }
}

// Returns how far a tug should move a berg in a minute, in centimeters east and south.
fn plain_pull(berg: Berg, goal: Point) -> (F64, F64) {
  (east, south) = (F64(goal.x - berg.place.x), F64(goal.y - berg.place.y))
  share = 90_000.0 / F64(60 + berg.side()) / east.hypot(south)
  (east * share, south * share)
}

test "in each minute of a day of orders, only a berg on a rope is pulled, and toward its own goal" {
  set_time_limit(60s)
  seed = each(1..4)
  var season = Season(:surge, seed), rng = random.new(seed)
  var minutes_towed = 0, minutes_waiting = 0
  while season.minute < day {
    if season.minute % 45 == 0 and rng.choice(season.ice.bergs) is some(berg) {
      x = F64(rng.between(700, 3800))
      goal = place_at(x, fjord.across(x, rng.float()))
      if rng.chance(0.2) { season.cast_off(berg.id) } else { season.order_tow(berg.id, goal) }
    }

    (before, fleet) = (copy season.ice.bergs, copy season.fleet)
    season.pass_minute()
    for berg in before {
      moved = (season.ice.find(berg.id) else continue).place.minus(berg.place)
      pulled = moved.minus(plain_drift(berg, season.minute))

      // The rope is on in the tug's fifteenth minute alongside, until it turns for home.
      if fleet.tug_on(berg.id) is some(tug)
          and tug.minutes_alongside >= 14
          and season.fleet.tugs[Int(tug.name)].run_home is none {
        expect tug.place.distance_to(berg.place) <= berg.radius() + 100 * meter
        if pulled == Point {} and not season.fleet.orders.has(berg.id) { continue }
        (east, south) = plain_pull(berg, fleet.orders[berg.id])
        expect (F64(pulled.x) - east).abs() < 2.0 and (F64(pulled.y) - south).abs() < 2.0
        minutes_towed += 1
      } else {
        expect pulled == Point {}
        if fleet.orders.has(berg.id) { minutes_waiting += 1 }
      }
    }
  }

  expect minutes_towed > 300 and minutes_waiting > 300
}

type Move = tow(berg: u8, x: u8, y: u8) | cast_off(berg: u8) | wait(minutes: u8)

test "whatever is ordered, the ice stays on the water and no order outlives its berg" (
  seed: u8,
  moves: List<Move>,
) {
  var season = Season(:surge, seed)
  for move in moves {
    match move {
      :tow(berg, x, y) =>
        season.order_tow(berg % 12, Point { x: Int(x) * 16 * meter, y: Int(y) * 8 * meter })
      :cast_off(berg) => season.cast_off(berg % 12)
      :wait(minutes) => run_to(edit season, season.minute + minutes)
    }

    expect season.ice.bergs.all(berg => fjord.is_water(berg.place))
    expect season.fleet.orders.all((id, _) => season.ice.find(id) is not none)
    on_duty = season.fleet.tugs.count(tug => tug.run_home is none)
    expect season.fleet.tugs.count(tug => tug.berg is not none)
      == min(on_duty, season.fleet.orders.size)
  }
}

test "a berg that gives way under tow throws off its rope" {
  var season = Season(:thaw, 1)
  while not season.logbook.entries.any(entry => entry.event == :tow_lost(2)) {
    expect not season.is_over()
    season.order_tow(
      2,
      place_at(if season.minute / 100 % 2 == 0 { 1000.0 } else { 3900.0 }, 1000.0),
    )
    season.pass_minute()
  }

  expect season.fleet.orders.is_empty() and season.ice.find(2) is not none
}

test "a roll ends a berg's order, and so does a split, but grounding doesn't" {
  var season = Season(:thaw, 1), rolls = 0, splits = 0, groundings = 0
  while season.minute < 2 * day {
    // The orders are given afresh each minute, so that no tow ever starts or ends by itself.
    for berg in copy season.ice.bergs {
      season.cast_off(berg.id)
      season.order_tow(berg.id, Point {})
    }

    logged = season.logbook.entries.size
    season.pass_minute()
    for entry in season.logbook.entries[logged..] {
      :sighting(seen) = entry.event else continue
      match seen.change {
        :rolled(_) => rolls += 1
        :split(_) => splits += 1
        :grounded => groundings += 1
        else => continue
      }

      expect season.fleet.orders.has(seen.berg.id) == (seen.change == :grounded)
    }
  }

  expect rolls > 0 and splits > 0 and groundings > 0
}

// Plays a season, with an order or a cast-off every 100 minutes.
fn played(level: Level, seed: Int, until: Int = 7 * day) -> Season {
  var season = Season(level, seed), rng = random.new(seed)
  while not season.is_over() and season.minute < until {
    id = rng.choice(season.ice.bergs)?.id else panic("there's always some ice")
    goal = Point { x: rng.between(500, 4000) * meter, y: rng.between(300, 1700) * meter }
    if rng.chance(0.2) { season.cast_off(id) } else { season.order_tow(id, goal) }
    run_to(edit season, min(season.minute + 100, until))
  }

  season
}

// Returns a checksum of a season's tracks, and the minutes by which each sailing was late, with an
// x for one that was canceled.
fn outcome_of(season: Season) -> (Int, Text) {
  var checksum = 0
  for id, track in season.logbook.tracks {
    for fix in track {
      for figure in [id, fix.minute, fix.place.x, fix.place.y, fix.draft] {
        checksum = (checksum * 31 + figure) % 1_000_000_007
      }
    }
  }

  delays = season.ferry.log.map(sailing => {
    if sailing.outcome is :sailed(left) { "{left - sailing.due}" } else { "x" }
  })

  (checksum, delays.join(" "))
}

// The game gave these figures before the tugs needed fuel.
test "until a tug first turns for home, the tracks and sailings are as they were without fuel" {
  (level, seed, minute, checksum) = each(
    (Level.thaw, 19, 396, 241167025),
    (Level.midsummer, 7, 557, 672829131),
    (Level.surge, 42, 479, 770967947),
  )
  var season = played(level, seed, until: minute)
  expect outcome_of(season) == (checksum, "0")
  season.pass_minute()
  expect season.fleet.tugs.any(tug => tug.duty() == :running_home)
}

test "with no orders, a whole season's tracks and sailings are as they were without fuel" {
  expect outcome_of(season_at(:thaw, 1, 3 * day)) == (431686737, "0 x x x x 28 0 0 x 0 0 x")
}

// People share links to a season's ice, so these figures mustn't change.
test "a level, a seed and some orders give the tracks and sailings that they always have" {
  set_time_limit(120s)
  expect outcome_of(played(:thaw, 19)) == (42499983, "0 x x x x 0 x x x 1 0 x")
  expect outcome_of(played(:surge, 42))
    == (40331433, "0 x x x x x x x x 13 x x x x x x x x x 44 57 x 0 x x x 0 x")
}
