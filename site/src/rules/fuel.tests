import random { Rng }
import ./calendar { hour }
import ./fjord
import ./point { Point, meter }
import ./season { Season }
import ./season_helpers {
  anvil, at, old_moraine, place_at, run_to, run_until, seal_bank, thaw_with, three_tows, too_much,
}
import ./tug { Duty, Name, Tug }

fn puffin(season: Season) -> Tug { season.fleet.tugs[0] }
fn walrus(season: Season) -> Tug { season.fleet.tugs[1] }
fn duties(season: Season) -> List<Duty> { season.fleet.tugs.map(tug => tug.duty()) }

// Returns the liters in Puffin, Walrus and the depot.
fn stocks(season: Season) -> List<Int> {
  [puffin(season).fuel, walrus(season).fuel, season.fleet.depot.liters]
}

fn is_about(figure: Int, expected: Int, slack: Int) -> Bool { (figure - expected).abs() <= slack }

test "a short tow burns a third of a tank, and standing by is free" {
  var season = thaw_with([(1, seal_bank)])
  run_until(edit season, it => it.fleet.orders.is_empty())
  expect season.minute == at(3, 51) and stocks(season) == [409, 600, 600]
  run_to(edit season, at(5, 0))
  expect stocks(season) == [409, 600, 600] and season.fleet.burned == 191
}

test "Refuel sends a tug home to fill up, and does nothing for one that's full or refueling" {
  var season = thaw_with([(1, seal_bank)])
  run_to(edit season, at(5, 0))
  season.refuel(:puffin)
  while puffin(season).fuel < 600 {
    before = copy season.fleet
    for name in Name.all { season.refuel(name) }
    expect season.fleet == before
    expect (puffin(season).duty() == :running_home) == (season.minute < at(5, 54))
    if season.minute == at(5, 54) { expect stocks(season) == [355, 600, 600] }
    season.pass_minute()
  }

  expect season.minute == at(6, 7) and stocks(season) == [600, 600, 355]
  run_to(edit season, day)
  expect stocks(season) == [600, 600, 955] and duties(season) == [:standing_by, :standing_by]
}

test "a dropped order keeps its place in the queue, and no tug is taken off a berg for it" {
  var season = thaw_with(three_tows)
  run_to(edit season, at(2, 30))
  season.refuel(:puffin)
  while season.minute < at(3, 3) {
    expect walrus(season).berg == 2 and season.fleet.waiting() == [1, 3]
    season.pass_minute()
  }

  expect puffin(season).berg == 1 and stocks(season)[0] == 600 and stocks(season)[2] == 540
}

test "Refuel hands a berg to a free tug at once, even in a pause" {
  var season = thaw_with([(1, seal_bank)])
  run_to(edit season, at(3, 30))
  season.refuel(:puffin)
  expect duties(season) == [:running_home, :fetching] and walrus(season).berg == 1
}

test "a tug that has just enough to get home drops its berg, and the other ropes it afresh" {
  var season = thaw_with([(4, place_at(600.0, 1000.0))])
  run_until(edit season, it => walrus(it).berg is none)
  expect is_about(season.minute, at(6, 0), 15) and duties(season) == [:fetching, :running_home]
  expect puffin(season).berg == 4 and season.fleet.orders.get(4) == place_at(600.0, 1000.0)

  var later = copy season
  run_until(edit later, it => puffin(it).is_alongside())
  run_to(edit later, later.minute + 13)
  expect puffin(later).duty() == :roping
  later.pass_minute()
  expect puffin(later).duty() == :towing

  run_until(edit season, it => walrus(it).fuel == 600)
  expect is_about(season.minute, at(6, 53), 15) and season.fleet.depot.liters <= 30
}

test "two long tows drain the depot, and the berg that waits behind them cancels the 11:00" {
  var season = thaw_with(too_much)
  run_until(edit season, it => it.fleet.depot.is_dry())
  expect is_about(season.minute, at(6, 44), 15)
  while season.minute < at(10, 30) {
    expect season.fleet.tug_on(2) is none
    season.pass_minute()
  }

  expect duties(season) == [:laid_up, :laid_up]
  expect season.fleet.tugs.map(tug => tug.place.in_meters()) == [(2100.0, 1520.0), (2500.0, 1520.0)]
  run_to(edit season, at(12, 0))
  expect season.ferry.log[1].blockers().any(berg => berg.id == 2)
}

test "tugs that are waiting for fuel share the midnight ration, and then set out" {
  var season = thaw_with(too_much)
  while season.minute < 2 * day {
    expect stocks(season).sum() + season.fleet.burned
      == if season.minute < day { 1800 } else { 2400 }
    if at(10, 30) <= season.minute <= day { expect duties(season) == [:laid_up, :laid_up] }
    if season.minute == day + 14 {
      expect season.fleet.depot.is_dry()
        and season.fleet.tugs.all(tug => is_about(tug.fuel, 300, 5))
      expect duties(season) == [:fetching, :fetching]
      expect [4, 2].all(id => season.fleet.tug_on(id) is not none)
    }

    season.pass_minute()
  }
}

test "a tug that isn't full tops up at midnight, and can be sent out meanwhile" {
  var season = thaw_with(too_much)
  run_to(edit season, at(12, 0))
  for id in [2, 3, 4] { season.cast_off(id) }
  run_to(edit season, 2 * day - 1)

  // With the depot dry, it has nothing to wait for.
  season.refuel(:puffin)
  expect duties(season) == [:standing_by, :standing_by]
  run_to(edit season, 2 * day + 5)
  expect season.fleet.tugs.all(
    tug => season.fleet.is_filling(tug) and not season.can_refuel(tug.name)
  )
  season.order_tow(season.ice.bergs[0].id, place_at(2000.0, 1000.0))
  expect duties(season).has(:fetching)
}

test "with no orders, nothing is burned and every ration is left" {
  set_time_limit(120s)
  (level, liters) = each((Level.thaw, 1800), (Level.midsummer, 4500), (Level.surge, 8400))
  var season = Season(level, 1)
  run_until(edit season, it => it.is_over())
  expect stocks(season) == [600, 600, liters] and season.fleet.burned == 0
}

test "no ration comes at the midnight that ends a season" {
  var depot = Depot(:thaw)
  for minute in 0..5 * day {
    expect depot.take_delivery(minute) == [day, 2 * day].has(minute)
  }
}

// Returns the minute at which Puffin gets to its berth, and its liters then.
fn bring_puffin_home(edit season: Season) -> (Int, Int) {
  run_until(edit season, it => puffin(it).place == Name.puffin.berth())
  (season.minute, puffin(season).fuel)
}

// Puffin has 409 liters, and is 54 minutes from home.
fn sent_home_at_five() -> Season {
  var season = thaw_with([(1, seal_bank)])
  run_to(edit season, at(5, 0))
  season.refuel(:puffin)
  season
}

test "Hurry halves a run home, for half as much fuel again, and the next run is at the usual speed" {
  var season = sent_home_at_five()
  season.hurry(:puffin)
  expect bring_puffin_home(edit season) == (at(5, 27), 328)
  run_until(edit season, it => puffin(it).fuel == 600)
  expect season.minute == at(5, 41) and stocks(season)[2] == 328 and season.fleet.burned == 272

  run_to(edit season, at(6, 0))
  season.order_tow(2, anvil)
  season.order_tow(7, old_moraine)
  run_to(edit season, at(6, 20))
  season.refuel(:puffin)
  expect season.can_hurry(:puffin) and bring_puffin_home(edit season) == (at(6, 40), 560)
}

test "the odd minute at the end of a hurried run is an ordinary one" {
  var season = sent_home_at_five()
  run_to(edit season, at(5, 21))
  season.hurry(:puffin)
  expect bring_puffin_home(edit season) == (at(5, 38), 339)
  run_until(edit season, it => puffin(it).fuel == 600)
  expect season.minute == at(5, 52)
}

test "Hurry does nothing for a tug that isn't running home, or is hurrying already" {
  var season = thaw_with([(1, seal_bank)])
  while season.minute < at(6, 0) {
    if season.minute == at(5, 0) {
      season.refuel(:puffin)
      season.hurry(:puffin)
    }

    before = copy season.fleet
    for name in Name.all { season.hurry(name) }
    expect season.fleet == before
    season.pass_minute()
  }
}

test "nor does it once the season is over" {
  var season = thaw_with([(1, seal_bank)])
  run_to(edit season, 3 * day - 10)
  season.refuel(:puffin)
  run_until(edit season, it => it.is_over())
  season.hurry(:puffin)
  expect puffin(season).duty() == :running_home and not puffin(season).is_hurrying
}

test "Hurry leaves the queue as it is, and the other tug on its berg" {
  var season = thaw_with(three_tows)
  run_to(edit season, at(2, 30))
  orders = copy season.fleet.orders
  season.refuel(:puffin)
  season.hurry(:puffin)
  while season.minute < at(2, 49) {
    expect walrus(season).berg == 2 and season.fleet.waiting() == [1, 3]
    expect puffin(season).is_hurrying == (season.minute < at(2, 45))
    if season.minute == at(2, 45) { expect puffin(season).fuel == 525 }
    season.pass_minute()
  }

  expect puffin(season).berg == 1 and puffin(season).fuel == 600 and season.fleet.orders == orders
}

// A slow model of README.md's rules on fuel, to which it holds one minute. It has its own figures,
// so that a slip in the code can't change both. Returns how many tugs got home in that minute.
fn check_minute(before: Season, after: Season) -> Int {
  var depot = before.fleet.depot.liters, arrivals = 0
  if after.minute % 1440 == 0 { depot += [600, 900, 1200][Int(after.level)] }
  for i, was in before.fleet.tugs {
    (tug, berth) = (after.fleet.tugs[i], place_at([2100.0, 2500.0][i], 1520.0))
    is_racing = was.is_hurrying and was.run_home != 1
    if was.berg is none and was.place == berth {
      taken = min(20, min(depot, 600 - was.fuel))
      depot -= taken
      expect (tug.fuel, tug.place) == (was.fuel + taken, berth)
    } else if was.duty() == :standing_by {
      expect (tug.fuel, tug.place) == (was.fuel, was.place)
    } else if was.berg is some(id) and after.logbook.tracks[id].last()?.is_towed == true {
      expect tug.fuel == was.fuel - 3
    } else {
      expect tug.fuel == was.fuel - if is_racing { 3 } else { 1 }
    }

    // The shore may nudge it a little further than its own 17 m, or 34 in a hurry.
    reach = if is_racing { 38 } else { 19 }
    expect fjord.is_water(tug.place) and tug.place.distance_to(was.place) <= reach * meter

    // It leaves a berg only when the order has ended, or it turns for home by itself.
    if was.berg is some(id) and tug.berg != id {
      expect not after.fleet.orders.has(id) or tug.run_home is not none
    }

    // It turns for home by itself only when it has little more than the run takes.
    if was.run_home is none and tug.run_home is some(minutes) {
      expect 0 <= tug.fuel - minutes <= 30
    }

    if was.duty() == :running_home and tug.place == berth { arrivals += 1 }
  }

  expect after.fleet.depot.liters == depot
  for i, tug in after.fleet.tugs {
    if before.fleet.tugs[i].run_home is none { continue }
    has_fuel = tug.fuel == 600 or (depot == 0 and tug.fuel >= 100)
    expect (tug.run_home is none) == (tug.place == tug.name.berth() and has_fuel)
  }

  // No order waits while a tug stands by.
  expect after.fleet.waiting().is_empty() or not duties(after).has(:standing_by)
  arrivals
}

fn give_any_order(edit season: Season, edit rng: Rng) {
  if rng.chance(0.2) { return season.refuel(Name.all[rng.below(2)]) }
  id = rng.choice(season.ice.bergs)?.id else return
  goal = Point { x: rng.between(0, 4000) * meter, y: rng.between(0, 2000) * meter }
  if rng.chance(0.2) { season.cast_off(id) } else { season.order_tow(id, goal) }
}

test "whatever is ordered, each minute burns and pumps just what it should" {
  set_time_limit(180s)
  (level, seed) = (each(Level.thaw, Level.midsummer, Level.surge), each(1, 2))
  hurries = each(false, true)
  var season = Season(level, seed), rng = random.new(seed), arrivals = 0, minutes_hurried = 0
  while season.minute < 2 * day + 12 * hour {
    if rng.chance(0.01) { give_any_order(edit season, edit rng) }
    if hurries and rng.chance(0.002) { season.refuel(Name.all[rng.below(2)]) }
    if hurries and rng.chance(0.3) { season.hurry(Name.all[rng.below(2)]) }
    minutes_hurried += season.fleet.tugs.count(tug => tug.is_hurrying)
    before = copy season
    season.pass_minute()
    arrivals += check_minute(before, season)
  }

  expect arrivals >= 4 and (minutes_hurried > 10) == hurries
}

// The game gave these figures before there was a Hurry.
test "with no Hurry, the tugs go where they always have, on the same fuel" {
  set_time_limit(120s)
  var season = Season(:thaw, 1), rng = random.new(1), checksum = 0
  while not season.is_over() {
    if rng.chance(0.01) { give_any_order(edit season, edit rng) }
    season.pass_minute()
    for tug in season.fleet.tugs {
      for figure in [tug.place.x, tug.place.y, tug.last_step.x, tug.last_step.y, tug.fuel] {
        checksum = (checksum * 31 + figure).floor_mod(1_000_000_007)
      }
    }
  }

  expect [checksum, season.fleet.burned, season.fleet.recalls] == [859739059, 2999, 2]
}
