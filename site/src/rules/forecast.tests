import random { Rng }
import ./calendar { day }
import ./fjord
import ./logbook { Entry }
import ./season_helpers {
  anvil, at, berg_in, cod_ledge, long_tows, mid_channel, place_at, run_to, run_until, seal_bank,
  season_at, thaw_with,
}
import ./supply { Level }
import ./tug { Name }

test "the outlook names the sailing that each opening berg will block" {
  season = Season(:thaw, 1)
  lookout = Lookout(season)
  expect [1, 2, 4, 6].map(id => lookout.threat(season, berg_in(season, id)))
    == [660, 660, none, none]
}

test "a berg is still a threat to a sailing that's waiting for it" {
  season = season_at(:thaw, 1, 670)
  expect Lookout(season).blocked_sailings(season, 2).first() == 660
}

test "a berg that doesn't give way goes exactly where its outlook said" {
  var season = Season(:thaw, 1)
  id = each(1, 2, 4)
  expected = follow(season, berg_in(season, id))
  run_to(edit season, season.minute + horizon)
  expect expected.drift.last() == berg_in(season, id).place
}

test "an order changes the outlook at once, and the tow ends about where that says" {
  var season = Season(:thaw, 1), lookout = Lookout(season)
  season.order_tow(1, seal_bank)
  lookout.refresh(season)
  planned = lookout.on(1) else panic("berg 1 has no outlook")
  expect planned.is_left_aground and lookout.threat(season, berg_in(season, 1)) is none
  run_until(edit season, it => it.fleet.orders.is_empty())
  expect planned.tow.last() is some(end) and end.distance_to(berg_in(season, 1).place) < 1000
}

test "a tow that no tug will be free for in time doesn't promise to save the sailing" {
  var season = Season(:thaw, 1)
  for id in [6, 4] { season.order_tow(id, place_at(500.0, 1000.0)) }
  berg = berg_in(season, 2)
  foreseen = Lookout(season).supposing(season, berg, anvil).threat(season, berg)

  season.order_tow(2, anvil)
  run_to(edit season, 12 * hour)
  expect season.ferry.log[1].blockers().any(blamed => blamed.id == 2)
  expect foreseen == 11 * hour
}

test "a Refuel changes the outlooks at once, and in the same minute" {
  var season = season_at(:thaw, 1, 190, tows: [(1, seal_bank)])
  var lookout = Lookout(season)
  before = copy lookout
  season.refuel(:puffin)
  lookout.refresh(season)
  expect lookout.on(1)?.tow != before.on(1)?.tow and lookout == Lookout(season)
}

test "a Hurry that will save a sailing takes its tag away at once, and the ferry leaves on time" {
  hurries = each(false, true)
  var season = season_at(:thaw, 1, at(9, 15), tows: [(1, seal_bank), (4, cod_ledge)])
  var arrivals = Map<Text, Int>()
  for name in Name.all { season.refuel(name) }
  season.order_tow(2, anvil)
  var lookout = Lookout(season)
  expect lookout.threat(season, berg_in(season, 2)) == 11 * hour
  if hurries { season.hurry(:puffin) }
  lookout.refresh(season)
  expect (lookout.threat(season, berg_in(season, 2)) is none) == hurries
  expect lookout == Lookout(season)

  while season.minute < 12 * hour {
    season.pass_minute()
    for tug in season.fleet.tugs.filter(it => it.place == it.name.berth()) {
      _ = arrivals.get_or_insert(tug.name.label, season.minute)
    }
  }

  if hurries { expect arrivals["Puffin"] == 9 * hour + 42 }
  expect arrivals["Walrus"] == 10 * hour + 26
  expect season.ferry.log[1].outcome == :sailed(11 * hour + if hurries { 0 } else { 24 })
}

// On its third day, berg 30 holds the 16:00 until 16:48, and berg 13 enters the lane at 16:15.
fn thaw_44_at_one_oclock() -> Season { season_at(:thaw, 44, 2 * day + 13 * hour) }

const four_oclock = 2 * day + 16 * hour

test "a berg that will enter the lane while another holds the ferry is tagged for that sailing" {
  var season = thaw_44_at_one_oclock()
  lookout = Lookout(season)
  expect [30, 13].map(id => lookout.threat(season, berg_in(season, id)))
    == [four_oclock, four_oclock]
  run_to(edit season, four_oclock + 59)
  expect season.next_due() == four_oclock
  season.pass_minute()
  expect season.ferry.log[10].blockers().map(berg => berg.id) == [13]
}

test "a berg that will only enter the lane once the ferry has left isn't" {
  var season = thaw_44_at_one_oclock(), lookout = Lookout(season)
  season.order_tow(30, mid_channel)
  lookout.refresh(season)
  expect [30, 13].all(id => lookout.threat(season, berg_in(season, id)) != four_oclock)
  run_until(edit season, it => blocks_lane(berg_in(it, 13)))
  expect season.minute == four_oclock + 15 and season.ferry.log[10].verdict() == :on_time
}

// Orders, changes or casts off a tow, as a player might in a pause, and may press Refuel or Hurry
// too.
fn change_an_order(edit season: Season, edit rng: Rng) {
  if rng.chance(0.15) { season.refuel(Name.all[rng.below(2)]) }
  season.hurry(Name.all[season.minute % 2])
  id = rng.choice(season.ice.bergs)?.id else return
  x = F64(rng.between(500, 4000))
  goal = place_at(x, fjord.across(x, rng.float()))
  if rng.chance(0.2) { season.cast_off(id) } else { season.order_tow(id, goal) }
}

fn gave_way(berg: Berg, season: Season) -> Bool {
  season.ice.find(berg.id) is some(later) and later.gives_way_at != berg.gives_way_at
}

test "whatever is ordered, each outlook comes true until a berg that it rests on gives way" {
  set_time_limit(120s)
  var places_after_a_wait = 0
  for seed in 1..=16 {
    var season = Season(:surge, seed), rng = random.new(seed), lookout = Lookout(season)
    for _ in 0..3 {
      run_to(edit season, season.minute + rng.between(0, 90))
      for _ in 0..3 {
        change_an_order(edit season, edit rng)
        lookout.refresh(season)
      }
    }

    start = copy season
    ordered = start.ice.bergs.filter(berg => start.fleet.orders.has(berg.id))
    for _ in 0..horizon {
      season.pass_minute()
      if ordered.any(berg => gave_way(berg, season)) { break }
      for berg in ordered {
        now = season.ice.find(berg.id) else continue
        foreseen = lookout.on(berg.id) else panic("it has no outlook")

        // An outlook may be 20 minutes old, and so end that much sooner.
        if season.minute > start.minute + horizon - 20 { continue }
        expect foreseen.minutes_in_lane.has(season.minute) == blocks_lane(now)
        if season.minute % 10 != 0 { continue }
        expect foreseen.tow.has(now.place) or foreseen.drift.has(now.place)
        if start.fleet.tug_on(berg.id) is none and season.fleet.tug_on(berg.id) is not none {
          places_after_a_wait += 1
        }
      }
    }
  }

  expect places_after_a_wait > 100
}

// Plays the tugs, all the ice and the ferry on for 12 hours, with nothing splitting, rolling or
// arriving. Returns the first sailing that each berg then keeps from leaving, by its id.
fn sailings_stopped(season: Season) -> Map<Int, Int> {
  var ice = season.ice.unbreakable(season.ice.bergs.map(berg => berg.id))
  var fleet = copy season.fleet, ferry = copy season.ferry, rng = random.new(0)
  var stopped = Map<Int, Int>()
  for minute in season.minute..=season.minute + 12 * hour {
    if ferry.log.size == season.sailings_in_all() { break }
    due = ferry.next_due()
    if minute > season.minute {
      for seen in ice.pass_minute(minute, fleet.pass_minute(minute, ice).pulls, edit rng) {
        if seen.change is :melted | :went_to_sea { fleet.cast_off(seen.berg.id, ice) }
      }

      _ = ferry.pass_minute(minute, ice.bergs)
    }

    if minute < due { continue }
    for berg in ice.bergs.filter(blocks_lane) { _ = stopped.get_or_insert(berg.id, due) }
  }

  stopped
}

fn tags(lookout: Lookout, season: Season) -> Map<Int, Int> {
  tagged = season.ice.bergs.filter_map(berg => some((berg.id, try lookout.threat(season, berg))))
  Map.of(tagged, it => it)
}

test "whatever is ordered, the tags are just those of the bergs that go on to stop a sailing" {
  set_time_limit(180s)
  seed = each(1..=8)
  var season = Season(:thaw, seed), rng = random.new(seed), tags_seen = 0
  while not season.is_over() {
    if rng.chance(0.6) { change_an_order(edit season, edit rng) }
    shown = tags(Lookout(season), season)
    expect shown == sailings_stopped(season)
    tags_seen += shown.size
    run_to(edit season, season.minute + rng.between(20, 100))
  }

  expect tags_seen > 50
}

test "an aim foresees every tag that its order brings, even on the bergs that wait behind it" {
  set_time_limit(180s)
  var other_tags_changed = 0
  for seed in 1..=80 {
    var season = Season(:thaw, seed), rng = random.new(seed)

    // So many orders soon use up the fuel, so most of these seasons are only played for a morning.
    while not season.is_over() and (seed <= 4 or season.minute < 10 * hour) {
      for _ in 0..3 { change_an_order(edit season, edit rng) }

      // A tow that's under way has the most bergs behind it.
      towed = season.fleet.tugs.filter_map(tug => tug.berg)
      id = rng.choice(towed + [season.ice.bergs[0].id]) else panic("there's always some ice")
      goal = place_at(F64(rng.between(500, 4000)), 1000.0)
      before = Lookout(season)
      foreseen = tags(before.supposing(season, berg_in(season, id), goal), season)
      shown = tags(before, season)
      season.order_tow(id, goal)
      expect foreseen == sailings_stopped(season)
      other_tags_changed += foreseen.count((other, due) => other != id and shown.get(other) != due)
      run_to(edit season, season.minute + 100)
    }
  }

  expect other_tags_changed > 10
}

fn is_a_surprise(entry: Entry) -> Bool {
  entry.event is :sighting(seen) and seen.change is :split(_) | :rolled(_) | :calved | :strayed_in
}

// A berg has one tag, so it may be for an earlier sailing until that has been settled.
test "a berg that stops a sailing has had a tag ever since the last surprise or order" {
  set_time_limit(180s)
  (seed, gives_orders) = (each(1, 2, 3, 44), each(false, true))
  var season = Season(:thaw, seed), rng = random.new(seed), lookout = Lookout(season)
  var earlier_tags = List<Map<Int, Int>>(), warnings = 0
  while season.next_due() is some(due) {
    if gives_orders and season.minute % 300 == 0 {
      change_an_order(edit season, edit rng)
      earlier_tags.clear()
    }

    // As on the page, the lookout is kept from one minute to the next.
    lookout.refresh(season)
    earlier_tags.push(tags(lookout, season))
    logged = season.logbook.entries.size
    season.pass_minute()
    if season.logbook.entries[logged..].any(is_a_surprise) { earlier_tags.clear() }
    if season.minute < due { continue }
    for berg in season.ice.bergs.filter(blocks_lane) {
      expect earlier_tags.all(shown => shown.get(berg.id) is some(tag) and tag <= due)
      expect earlier_tags.is_empty() or earlier_tags.last()?.get(berg.id) == due
      warnings += earlier_tags.size
    }
  }

  expect warnings > 1000
}

// A plain strategy: send a free tug to the most urgent berg, on the shortest tow that does any
// good. To save fuel, it leaves a berg alone until five hours before its sailing.
fn give_an_order(edit season: Season) {
  lookout = Lookout(season)
  threats = season.ice.bergs.filter_map(berg => {
    if season.fleet.orders.has(berg.id) { return none }
    some((try lookout.threat(season, berg), berg))
  })

  (due, berg) = threats.min_by(it => it.0) else return
  if due > season.minute + 5 * hour { return }
  (x, y) = berg.place.in_meters()
  goals = [
    place_at(x, fjord.across(x, 0.0)),
    place_at(x, fjord.across(x, 1.0)),
    place_at(2650.0, y),
    place_at(1950.0, y),
    anvil,
    seal_bank,
  ]
  best = goals.min_by(goal => {
    plan = lookout.supposing(season, berg, goal)
    (plan.blocked_sailings(season, berg.id).size, plan.on(berg.id)?.tow.size else 0)
  })

  season.order_tow(berg.id, best else return)
}

fn cancellations(level: Level, seed: Int, uses_tugs: Bool) -> Int {
  var season = Season(level, seed)
  while not season.is_over() {
    if uses_tugs and season.minute % hour == 0 and season.fleet.orders.size < 2 {
      give_an_order(edit season)
    }

    season.pass_minute()
  }

  season.ferry.count(:canceled)
}

test "the first season goes badly if it's left alone, and can be won by heeding the outlooks" {
  set_time_limit(120s)
  seed = each(1, 2)
  expect cancellations(:thaw, seed, false) >= 6
  expect cancellations(:thaw, seed, true) == 0
}

test "a tow that's broken off for good is drawn to where it's dropped, and then drifts" {
  var season = thaw_with(long_tows), dropped_at = Point {}
  outlook = Lookout(season).on(4) else panic("berg 4 has no outlook")
  for _ in 0..horizon {
    season.pass_minute()
    if season.fleet.tug_on(4)?.duty() == :towing { dropped_at = berg_in(season, 4).place }
  }

  expect outlook.tow.last() == dropped_at and outlook.drift.first() == dropped_at
  expect outlook.drift.last() == berg_in(season, 4).place and not outlook.is_left_aground
}

test "a forecast counts on the midnight ration, unless the season ends there" {
  last_day = each(false, true)
  var season = Season(:thaw, 1)
  evening = 23 * hour + if last_day { 2 * day } else { 0 }
  while season.minute < evening {
    // These tows use up all the fuel.
    for berg in copy season.ice.bergs { season.order_tow(berg.id, place_at(500.0, 1000.0)) }

    season.pass_minute()
  }

  expect season.fleet.tugs.all(tug => tug.duty() == :laid_up)
  first = season.fleet.waiting()[0]
  (outlook, adrift) =
    (Lookout(season).on(first) else panic("it has none"), follow(season, berg_in(season, first)))
  expect outlook.cost.waits_for_fuel
  expect (outlook.cost.liters == 0) == last_day and (outlook.tow == adrift.drift) == last_day
}

// Plays on for 12 hours, and returns what an order did cost. That's none if the ice had a surprise
// in store for an order.
fn true_cost(take season: Season, id: Int) -> Cost? {
  var cost = Cost {}
  for _ in 0..12 * hour {
    if season.is_over() { break }
    (worker, logged) = (copy season.fleet.tug_on(id), season.logbook.entries.size)
    ordered = season.ice.bergs.filter(berg => season.fleet.orders.has(berg.id))
    season.pass_minute()
    if ordered.any(berg => gave_way(berg, season)) { return none }
    if worker is some(tug) {
      if season.logbook.entries[logged..].any(it => it.event == :fuel(:turned_home(tug.name, id))) {
        cost.is_broken_off = true
      } else if season.fleet.tugs[Int(tug.name)].run_home is none {
        cost.liters += if season.logbook.tracks[id].last()?.is_towed == true { 3 } else { 1 }
      }
    }

    is_away = season.fleet.tugs.any(tug => tug.duty() is :running_home | :laid_up)
    if is_away and season.fleet.waiting().has(id) { cost.waits_for_fuel = true }
  }

  cost
}

test "whatever is ordered, an aim's cost is what its order goes on to burn, and its warnings come true" {
  set_time_limit(180s)
  var costs = List<Cost>()
  for seed in 1..=6 {
    var season = Season(:thaw, seed), rng = random.new(seed)
    while not season.is_over() {
      if rng.chance(0.3) { change_an_order(edit season, edit rng) }
      berg = copy rng.choice(season.ice.bergs) else panic("there's always some ice")
      goal = place_at(F64(rng.between(500, 4000)), F64(rng.between(400, 1600)))
      foreseen = Lookout {}.supposing(season, berg, goal).on(berg.id)?.cost
      var ordered = copy season
      ordered.order_tow(berg.id, goal)
      if true_cost(ordered, berg.id) is some(cost) {
        expect foreseen == cost
        costs.push(cost)
      }

      run_to(edit season, season.minute + 260)
    }
  }

  expect Set.of(costs.map(cost => (cost.is_broken_off, cost.waits_for_fuel))).size == 4
}
