// The two tugs together: the queue of tows that they've been ordered to make, and the fuel that
// those burn.
//
// The claims spell out README.md's figures, such as 600 and 100 liters, where the code has
// constants. If they shared those, a slip in a constant would change both, and still be proved.
import ./berg { Berg }
import ./fuel { Depot, gets_its_ration, tank_size }
import ./ice { Ice, has_number, pull_in }
import ./point { Point }
import ./supply { Level }
import ./tug { MinuteReport, Name, News, Tug, is_tow_over, pull_on }

part fleet_claims

// With less than this, a tug that has come home waits for the next ration.
const least_to_set_out = 100

// `orders` has the goal for each berg by its id, with the oldest order first.
pub type Fleet {
  pub readonly tugs: [Tug; 2],
  pub readonly orders: Map<Int, Point> = Map(),
  pub readonly depot: Depot,
  pub readonly burned: Int = 0,

  // Counts each Refuel and Hurry. No rule uses it: those leave the orders as they were, so it's how
  // the forecast knows to refresh.
  pub readonly recalls: Int = 0,
}
  // No fuel is ever made or lost, and no tank is overfull.
  claim 2 * 600 + @depot.rations * @depot.level.ration
    == @tugs[0].fuel + @tugs[1].fuel + @depot.liters + @burned

  claim every tug in @tugs { 0 <= tug.fuel <= 600 }

  // No tug is ever stranded. It has a liter for each minute of the way home, where that run ends.
  claim every tug in @tugs { tug.fuel >= tug.minutes_from_berth() }
  claim every tug in @tugs { tug.run_home != 0 or tug.place == tug.name.berth() }

  // A tug hurries only on its way home, and on fuel that it can spare.
  claim every tug in @tugs { not tug.is_hurrying or tug.has_fuel_to_hurry() }

  // A tug that has turned for home has no berg.
  claim every tug in @tugs { tug.run_home is none or tug.berg is none }

  // The two tugs never work on the same berg.
  claim @tugs[0].berg is none or @tugs[0].berg != @tugs[1].berg

  // A tug works only to an order, and has to rope each berg afresh.
  claim every tug in @tugs {
    if tug.berg is some(id) { @orders.has(id) } else { tug.minutes_alongside == 0 }
  }

pub fn Fleet.new(level: Level) -> Fleet {
  Fleet {
    tugs: [
      Tug { name: :puffin, place: Name.puffin.berth() },
      Tug { name: :walrus, place: Name.walrus.berth() },
    ],
    depot: Depot(level),
  }
}

pub fn Fleet.tug_on(self, berg: Int) -> Tug? { @tugs.first_where(tug => tug.berg == berg) }

// Returns the ids of the bergs that are waiting for a tug to be free.
pub fn Fleet.waiting(self) -> List<Int> { @orders.keys().filter(id => @tug_on(id) is none) }

// A second order for the same berg only changes its goal.
pub fn Fleet.order(edit self, berg: Int, goal: Point, ice: Ice) {
  claim ropes_nothing(old self, self) and only_hands_out_bergs(old self, self)
  claim every id: Int {
    @orders.get(id) == if id == berg { goal } else { (old @orders).get(id) }
  }

  // A new order joins the end of the queue, and a new goal leaves the queue as it is.
  spec queue = (old @orders).keys()
  claim @orders.keys() == if (old @orders).has(berg) { queue } else { queue + [berg] }

  @orders[berg] = goal
  @dispatch(ice)
}

pub fn Fleet.cast_off(edit self, berg: Int, ice: Ice) {
  claim ropes_nothing(old self, self) and only_hands_out_bergs(old self, self)
  claim every id: Int {
    @orders.get(id) == if id == berg { none } else { (old @orders).get(id) }
  }

  claim every at, tug in old @tugs { tug.berg is none or tug.berg == berg or @tugs[at] == tug }
  claim @orders.keys() == (old @orders).keys().filter(id => id != berg)

  @orders.retain((id, _) => id != berg)
  for at in 0..2 {
    if @tugs[at].berg == berg {
      @tugs[at] = Tug { ..@tugs[at], berg: none, minutes_alongside: 0 }
    }
  }

  @dispatch(ice)
}

// Whether it's at its berth, and will take fuel in the coming minute.
pub fn Fleet.is_filling(self, tug: Tug) -> Bool {
  tug.lies_at_berth() and tug.fuel < tank_size and not @depot.is_dry()
}

pub fn Fleet.can_refuel(self, name: Name) -> Bool {
  tug = @tugs[Int(name)]
  tug.fuel < tank_size and tug.run_home is none and not @is_filling(tug)
}

// Sends a tug home, unless it's full or already refueling.
pub fn Fleet.refuel(edit self, name: Name, ice: Ice) {
  claim ropes_nothing(old self, self) and identical(@orders, old @orders)
  claim (old self).can_refuel(name) or identical(self, old self)

  // It moves nothing and burns nothing, and the other tug keeps its berg.
  claim @depot == old @depot and every at, tug in old @tugs {
    @tugs[at].place == tug.place
      and @tugs[at].fuel == tug.fuel
      and (at == Int(name) or tug.berg is none or @tugs[at] == tug)
  }

  if not @can_refuel(name) { return }
  @tugs[Int(name)].turn_for_home()
  @recalls += 1

  // The other tug may take the dropped berg at once. And if this one is already at its berth, with
  // the depot dry, it may have nothing to wait for.
  @return_to_duty(ice)
}

pub fn Fleet.can_hurry(self, name: Name) -> Bool {
  tug = @tugs[Int(name)]
  not tug.is_hurrying and tug.has_fuel_to_hurry()
}

// Has a tug race home, if it's on its way there and has fuel to spare.
pub fn Fleet.hurry(edit self, name: Name) {
  claim identical(@orders, old @orders) and @depot == old @depot
  claim only_hurries(old self, self, name)

  if not @can_hurry(name) { return }
  @tugs[Int(name)].is_hurrying = true
  @recalls += 1
}

// Gives each waiting order in turn to the nearest free tug.
fn Fleet.dispatch(edit self, ice: Ice) {
  spec queue = (old @orders).keys()

  // No order is given a tug while an older one is left waiting, unless that one's berg has gone.
  claim every turn, id in queue {
    if @serves(id) and not (old self).serves(id) {
      every older in queue[..turn] { @serves(older) or not has_number(ice.bergs, older) }
    }
  }

  claim identical(@orders, old @orders) and only_hands_out_bergs(old self, self)
  claim every at, tug in old @tugs {
    @tugs[at].minutes_alongside == tug.minutes_alongside and (tug.berg is none or @tugs[at] == tug)
  }

  for turn, id in @orders.keys() {
    invariant every older in queue[..turn] { @serves(older) or not has_number(ice.bergs, older) }
    invariant every later in queue[turn..] { @serves(later) == (old self).serves(later) }

    if @tugs.any(tug => tug.berg == id) { continue }
    berg = ice.find(id) else continue
    free = [0, 1].filter(at => @tugs[at].is_free())
    nearest = free.min_by(at => @tugs[at].place.distance_to(berg.place)) else return
    @tugs[nearest].berg = id
  }
}

pub fn Fleet.pass_minute(edit self, minute: Int, ice: Ice) -> MinuteReport {
  claim every berg in ice.bergs {
    pull_in(result.pulls, berg) == (old self).pull_for(berg, minute)
  }

  claim every at, tug in old @tugs { pays_its_way(tug, @tugs[at], result.pulls) }
  claim every at, tug in old @tugs { comes_home(tug, @tugs[at], @depot) }
  claim every at, tug in old @tugs { keeps_its_pace(tug, @tugs[at]) }
  claim gets_its_ration(old @depot, @depot, minute)

  // Running out of fuel never loses an order, or changes its goal or its place in the queue.
  claim @orders.keys() == (old @orders).keys().filter(id => @orders.has(id))
  claim every id, _ in @orders { (old @orders).has(id) }
  claim every id, goal in old @orders {
    @orders.get(id) == goal or any tug in old @tugs { finishes(tug, id, goal, minute, ice) }
  }

  var report = MinuteReport { news: @serve_berths(minute) }
  finished_by_puffin = @move_tug(0, minute, ice, edit report)
  finished_by_walrus = @move_tug(1, minute, ice, edit report)
  prove every berg in ice.bergs {
    pull_in(report.pulls, berg) == (old self).pull_for(berg, minute)
  }

  if finished_by_puffin is some(berg) { @cast_off(berg, ice) }
  prove @orders.keys() == (old @orders).keys().filter(id => id != finished_by_puffin)
  if finished_by_walrus is some(berg) { @cast_off(berg, ice) }
  @return_to_duty(ice)
  proof queue_keeps_its_order((old @orders).keys(), finished_by_puffin, finished_by_walrus, @orders)
  report
}

// Takes any ration, and pumps fuel into each tug that's lying at its berth, with Puffin first.
fn Fleet.serve_berths(edit self, minute: Int) -> List<News> {
  claim gets_its_ration(old @depot, @depot, minute) and identical(@orders, old @orders)
  claim every at, tug in old @tugs {
    @tugs[at] == Tug { ..tug, fuel: @tugs[at].fuel }
      and tug.fuel <= @tugs[at].fuel <= tug.fuel + if tug.lies_at_berth() { 20 } else { 0 }
  }

  var news = List<News>()
  if @depot.take_delivery(minute) { news.push(:ration_came(@depot.level.ration)) }
  if @depot.is_dry() { return news }
  if @tugs[0].lies_at_berth() { @tugs[0].fuel += @depot.pump(@tugs[0].fuel) }
  if @tugs[1].lies_at_berth() { @tugs[1].fuel += @depot.pump(@tugs[1].fuel) }
  if @depot.is_dry() { news.push(:depot_ran_dry) }
  news
}

// One tug's part of the minute. Returns the id of its berg, if that tow is now over.
fn Fleet.move_tug(edit self, at: Size, minute: Int, ice: Ice, edit report: MinuteReport) -> Int? {
  spec before = (old @tugs)[at]

  proved require at < 2 and not (@tugs[at].berg is some(id) and report.pulls.has(id))
  claim @tugs[1 - at] == (old @tugs)[1 - at] and @tugs[at].name == before.name
  claim identical(@orders, old @orders) and @depot == old @depot
  claim every id: Int {
    before.berg == id or report.pulls.get(id) == (old report.pulls).get(id)
  }

  claim every berg in ice.bergs {
    if before.berg == berg.id and @orders.get(berg.id) is some(goal) {
      pull_in(report.pulls, berg) == pull_by(before, berg, goal, minute)
    }
  }

  claim pays_its_way(before, @tugs[at], report.pulls) and @tugs[at].fuel <= before.fuel
  claim if before.run_home is some(minutes) {
    @tugs[at].run_home is some(left) and left == way_left(before, minutes)
  }

  claim keeps_its_pace(before, @tugs[at])
  claim if result is some(id) {
    @orders.get(id) is some(goal) and finishes(before, id, goal, minute, ice)
  }

  var tug = @tugs[at], finished: Int? = none
  if tug.berg is some(id) {
    berg = ice.find(id) else panic("a berg that has gone is always cast off")
    goal = @orders.get(id) else panic("a working tug always has an order")
    if tug.work_or_turn_home(berg, goal, minute, edit report) { finished = id }
  }

  if tug.run_home is some(minutes) and minutes > 0 { tug.head_home(minutes) }
  @burned += @tugs[at].fuel - tug.fuel
  @tugs[at] = tug
  finished
}

// Frees each tug that has come home and has had its fuel, and gives out the orders that wait.
fn Fleet.return_to_duty(edit self, ice: Ice) {
  claim identical(@orders, old @orders) and @depot == old @depot
  claim every at, tug in old @tugs {
    is_ready = tug.run_home == 0 and (tug.fuel == 600 or (@depot.liters == 0 and tug.fuel >= 100))
    @tugs[at] == Tug {
      ..tug,
      berg: if tug.berg is none { @tugs[at].berg } else { tug.berg },
      run_home: if is_ready { none } else { tug.run_home },
    }
  }

  for at in 0..2 {
    fuel = @tugs[at].fuel
    is_fueled = fuel == tank_size or (@depot.is_dry() and fuel >= least_to_set_out)
    if @tugs[at].duty() == :laid_up and is_fueled { @tugs[at].run_home = none }
  }

  @dispatch(ice)
}
