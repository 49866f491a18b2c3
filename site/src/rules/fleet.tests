import random
import ./fjord
import ./point { meter }
import ./season { Season }
import ./season_helpers { mid_channel, place_at, seal_bank }

// Each berg draws 70 m, and they're numbered from 1.
fn bergs_at(places: [Point]) -> Ice {
  var ice = Ice(), rng = random.new(1)
  for place in places { _ = ice.add(1000, :tilted, place, edit rng) }
  ice
}

// Runs until every order has been carried out, and returns how many minutes that took.
fn finish(edit fleet: Fleet, edit ice: Ice) -> Int {
  var rng = random.new(1)
  for minute in 0..2000 {
    if fleet.orders.is_empty() { return minute }
    _ = ice.pass_minute(minute, fleet.pass_minute(minute, ice).pulls, edit rng)
    expect fleet.tugs.all(tug => fjord.is_water(tug.place))
  }

  panic("the tugs never finished")
}

test "the nearer tug fetches a berg, ropes it and tows it to its goal" {
  var fleet = Fleet(:thaw), ice = bergs_at([place_at(2500.0, 1000.0)])
  fleet.order(1, place_at(2500.0, 750.0), ice)
  expect fleet.tugs.map(tug => tug.duty()) == [:standing_by, :fetching]

  // That's 23 minutes to get there, 14 more to rope it, and 238 m at about 5.6 m a minute.
  expect 77 <= finish(edit fleet, edit ice) <= 85

  // It's let go within 12 m, and then drifts less than half a meter in the rest of that minute.
  expect ice.bergs[0].place.distance_to(place_at(2500.0, 750.0)) <= 1250
}

test "a tow onto a shoal ends where the berg grounds" {
  var fleet = Fleet(:thaw), ice = bergs_at([place_at(1700.0, 1000.0)])
  fleet.order(1, seal_bank, ice)
  _ = finish(edit fleet, edit ice)
  expect ice.bergs[0].is_aground() and ice.bergs[0].place.y > 800 * meter
}

test "a third order waits for a tug, and a repeated order doesn't take a second one" {
  var fleet = Fleet(:thaw)
  var ice = bergs_at([place_at(2000.0, 1000.0), place_at(2100.0, 900.0), place_at(2600.0, 1000.0)])
  for id in [1, 1, 2, 3] { fleet.order(id, mid_channel, ice) }
  expect fleet.tugs.map(tug => tug.berg) == [1, 2] and fleet.waiting() == [3]
  fleet.cast_off(1, ice)
  expect fleet.tugs.map(tug => tug.berg) == [3, 2] and fleet.waiting().is_empty()
}

test "the oldest waiting order goes first, even if it has been given a new goal" {
  var fleet = Fleet(:thaw)
  ice = Season(:thaw, 1).ice
  for id in 1..=5 { fleet.order(id, mid_channel, ice) }
  if each(false, true) { fleet.order(3, place_at(1400.0, 900.0), ice) }
  fleet.cast_off(1, ice)
  expect fleet.tugs.map(tug => tug.berg) == [3, 2] and fleet.waiting() == [4, 5]
}

test "as each tow ends, its tug takes the order that has waited longest" {
  var fleet = Fleet(:thaw)
  var ice = bergs_at(List.filled_by(5, i => place_at(1800.0 + 200.0 * F64(i), 1000.0)))
  var rng = random.new(1), served = Set<Int>()
  for id in [4, 1, 5, 2, 3] { fleet.order(id, place_at(2200.0, 900.0), ice) }
  for minute in 0..600 {
    for id in 1..=5 {
      if fleet.tug_on(id) is not none { _ = served.add(id) }
    }

    _ = ice.pass_minute(minute, fleet.pass_minute(minute, ice).pulls, edit rng)
  }

  // The first two are taken at once.
  expect fleet.orders.is_empty() and served.keys() == [1, 4, 5, 2, 3]
}

// Its depot has had all seven of the surge's rations.
fn well_stocked() -> Fleet {
  var depot = Depot(:surge)
  for midnight in 1..7 { expect depot.take_delivery(midnight * 1440) }
  Fleet { ..Fleet(:surge), depot }
}

test "a tow between any two places comes to an end, if the depot holds out" (
  from: (u8, u8),
  to: (u8, u8),
) {
  start = fjord.off_the_rocks(place_at(F64(from.0) * 14.0, F64(from.1) * 8.0))
  var fleet = well_stocked(), ice = bergs_at([start])
  fleet.order(1, place_at(F64(to.0) * 15.0, F64(to.1) * 8.0), ice)
  _ = finish(edit fleet, edit ice)
}

test "a tow that takes more than the day's fuel keeps its order, and goes on after midnight" {
  var fleet = Fleet(:thaw)
  var ice = bergs_at([fjord.off_the_rocks(place_at(3374.0, 0.0))])
  var rng = random.new(1)
  fleet.order(1, place_at(405.0, 1328.0), ice)
  for minute in 0..1560 {
    _ = ice.pass_minute(minute, fleet.pass_minute(minute, ice).pulls, edit rng)
    if 900 <= minute <= 1440 { expect fleet.waiting() == [1] }
  }

  expect fleet.tug_on(1)?.duty() == :towing
}

// Gives Puffin a run home of so many minutes, and presses Hurry in each of them if it `hurries`.
// Returns the tug as it was at the start of each minute, and then at its berth.
fn run_home_with(fuel: Int, minutes: Size, hurries: Bool) -> List<Tug> {
  var fleet = Fleet(:thaw), run = List<Tug>()
  fleet.tugs[0] = Tug { name: :puffin, place: place_at(3300.0, 320.0), fuel, run_home: minutes }
  fleet.burned = tank_size - fuel
  loop {
    if hurries { fleet.hurry(:puffin) }
    run.push(fleet.tugs[0])
    if fleet.tugs[0].duty() != :running_home { return run }
    _ = fleet.pass_minute(0, Ice())
  }
}

test "a hurrying tug keeps to the same way home, and is drawn moving at its real speed" {
  (usual, hurried) = (run_home_with(600, 100, false), run_home_with(600, 100, true))
  expect hurried.map(tug => tug.place) == List.filled_by(51, i => usual[2 * i].place)
  for i in 1..=50 {
    expect hurried[i].last_step == hurried[i].place.minus(hurried[i - 1].place)
  }
}

test "however little fuel a tug has, Hurry saves a minute for each spare liter and never strands it" {
  (minutes, spare) = (each(1, 2, 3, 4, 5, 54, 55), each(0, 1, 2, 3, 26, 27, 28))
  run = run_home_with(minutes + spare, minutes, true)
  saved = min(spare, minutes / 2)
  expect run.size - 1 == minutes - saved
  expect run.last()?.place == Name.puffin.berth() and run.last()?.fuel == spare - saved

  // It's never said to hurry at its usual speed, but for the last minute.
  for i, tug in run { expect tug.is_hurrying == (i < saved or tug.run_home == 1) }
}
