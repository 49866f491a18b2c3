// The two tugs, the tows that they've been ordered to make, and the fuel that those burn.
import json { Json }
import ./berg { Berg }
import ./fjord
import ./fuel { Depot, gets_its_ration, tank_size }
import ./ice { Ice, has_number, pull_in }
import ./point { Point, meter }
import ./supply { Level }

const free_speed = 17 * meter
const rope_length = 60 * meter
const near_enough = 12 * meter
const roping_minutes = 15

// These are the liters that a minute burns.
const pulling_burn = 3
const hurrying_burn = 3
const running_burn = 1

// With less than this, a tug that has come home waits for the next ration.
const least_to_set_out = 100

pub table Name | label: Str {
  puffin       | "Puffin"
  walrus       | "Walrus"
}

pub Name is Json

pub table Name.berth(self) -> Point {
  :puffin => Point { x: 2100 * meter, y: 1520 * meter }
  :walrus => Point { x: 2500 * meter, y: 1520 * meter }
}

pub type Duty = standing_by | fetching | roping | towing | running_home | laid_up

// `berg` is the id of the one that it's working on, and `last_step` is how it last moved. Once it
// has turned for home, `run_home` counts down the minutes to its berth at the usual speed, and then
// stays at 0 until it may take orders again.
pub data Tug {
  key name: Name,
  place: Point,
  last_step: Point = Point { y: -1 },
  berg: Int? = none,
  minutes_alongside: Size = 0,
  fuel: Int = tank_size,
  run_home: Size? = none,
  is_hurrying: Bool = false,
}

pub fn Tug.is_alongside(self) -> Bool { @minutes_alongside > 0 }

pub fn Tug.duty(self) -> Duty {
  if @run_home is some(minutes) {
    return if minutes > 0 { :running_home } else { :laid_up }
  }

  if @berg is none { return :standing_by }
  if not @is_alongside() { return :fetching }
  if @minutes_alongside < roping_minutes { :roping } else { :towing }
}

fn Tug.is_free(self) -> Bool { @berg is none and @run_home is none }

fn Tug.lies_at_berth(self) -> Bool {
  @duty() is :standing_by | :laid_up and @place == @name.berth()
}

// Returns how long it would take to get home, which is also the liters that it has to keep.
fn Tug.minutes_from_berth(self) -> Size {
  if @run_home is some(minutes) { return minutes }
  if @place == @name.berth() { 0 } else { Size(@place.distance_to(@name.berth()) / free_speed) + 1 }
}

fn Tug.turn_for_home(edit self) {
  @run_home = @minutes_from_berth()
  @berg = none
  @minutes_alongside = 0
}

// Each minute that's saved costs a liter more, and it has to keep one for each minute of the way.
// The last minute is an ordinary one, so that needs none to spare.
fn Tug.has_fuel_to_hurry(self) -> Bool {
  @run_home is some(minutes) and (minutes == 1 or 1 < minutes < @fuel)
}

fn Tug.head_home(edit self, minutes_left: Size) {
  start = @place
  @step_home(minutes_left)
  if @is_hurrying and minutes_left > 1 {
    @step_home(minutes_left - 1)
    @last_step = @place.minus(start)
    @fuel -= hurrying_burn
  } else {
    @fuel -= running_burn
  }

  if not @has_fuel_to_hurry() { @is_hurrying = false }
}

// Each step is an equal share of the way, so the run takes just the minutes that it kept fuel for.
fn Tug.step_home(edit self, minutes_left: Size) {
  require minutes_left > 0

  gap = @name.berth().minus(@place)
  @last_step = Point { x: gap.x / minutes_left, y: gap.y / minutes_left }
  @place = if minutes_left == 1 {
    @name.berth()
  } else {
    fjord.off_the_rocks(@place.plus(@last_step))
  }

  @run_home = minutes_left - 1
}

// A heavy berg is slower to tow.
pub fn pull_on(berg: Berg, goal: Point) -> Point {
  berg.place.step_toward(goal, 900 * meter / (60 + berg.side()))
}

// A tow is over when the berg has arrived, or when the bottom holds it against the pull.
pub fn is_tow_over(berg: Berg, goal: Point, minute: Int) -> Bool {
  var tried = copy berg
  tried.move(minute, pull_on(berg, goal))
  berg.place.distance_to(goal) <= near_enough or tried.place == berg.place
}

spec fn Tug.can_reach(self, berg: Berg) -> Bool {
  @place.distance_to(berg.place) <= berg.radius() + rope_length + near_enough
}

// Heads for the end of the rope, on the side of the berg that faces the goal.
fn Tug.work(edit self, berg: Berg, goal: Point) {
  // Its time alongside starts only once it has got there.
  claim @berg == old @berg
  claim @minutes_alongside
    == old @minutes_alongside + if old @is_alongside() or @can_reach(berg) { 1 } else { 0 }

  rope_end = berg.radius() + rope_length
  station = fjord.off_the_rocks(berg.place.plus(goal.minus(berg.place).with_length(rope_end)))
  step = @place.step_toward(station, free_speed)
  @place = fjord.off_the_rocks(@place.plus(step))
  if step != Point {} { @last_step = step }
  if @is_alongside() or @place.distance_to(berg.place) <= rope_end + near_enough {
    @minutes_alongside += 1
  }
}

// `dropped` is the berg that the tug was working on, unless its tow was over anyway.
pub type News = turned_home(tug: Name, dropped: Int?) | depot_ran_dry | ration_came(liters: Int)

// What the fleet did in a minute. `pulls` has the pull on each berg that's in tow, by its id.
pub data Work { pulls: Map<Int, Point> = Map(), news: List<News> = [] }

// `orders` has the goal for each berg by its id, with the oldest order first.
pub type Fleet {
  pub readonly tugs: [Tug; 2],
  pub readonly orders: Map<Int, Point> = Map(),
  pub readonly depot: Depot,
  pub readonly burned: Int = 0,
  pub readonly recalls: Int = 0,  // How often a tug has been sent or hurried home.
}
  // No fuel is ever made or lost, and no tank is overfull.
  claim 2 * 600 + @depot.rations * @depot.level.ration
    == @tugs[0].fuel + @tugs[1].fuel + @depot.liters + @burned

  claim every tug in @tugs { 0 <= tug.fuel <= 600 }

  // No tug is ever stranded. It has a liter for each minute of the way home, where that run ends.
  claim every tug in @tugs { tug.fuel >= tug.minutes_from_berth() }
  claim every tug in @tugs { tug.run_home != 0 or tug.place == tug.name.berth() }

  // A tug hurries only on its way home, and on fuel that it can spare.
  claim every tug in @tugs { not tug.is_hurrying or tug.has_fuel_to_hurry() }

  // A tug that has turned for home has no berg.
  claim every tug in @tugs { tug.run_home is none or tug.berg is none }

  // The two tugs never work on the same berg.
  claim @tugs[0].berg is none or @tugs[0].berg != @tugs[1].berg

  // A tug works only to an order, and has to rope each berg afresh.
  claim every tug in @tugs {
    if tug.berg is some(id) { @orders.has(id) } else { tug.minutes_alongside == 0 }
  }

pub fn Fleet.new(level: Level) -> Fleet {
  Fleet {
    tugs: [
      Tug { name: :puffin, place: Name.puffin.berth() },
      Tug { name: :walrus, place: Name.walrus.berth() },
    ],
    depot: Depot(level),
  }
}

pub fn Fleet.tug_on(self, berg: Int) -> Tug? { @tugs.first_where(tug => tug.berg == berg) }

// Returns the ids of the bergs that are waiting for a tug to be free.
pub fn Fleet.waiting(self) -> List<Int> { @orders.keys().filter(id => @tug_on(id) is none) }

// Every tug that's alongside a berg is just as it was.
pub spec fn ropes_nothing(before: Fleet, after: Fleet) -> Bool {
  every at in 0..2 {
    not after.tugs[at].is_alongside() or after.tugs[at] == before.tugs[at]
  }
}

// No tug has moved or changed its course for home, and no fuel has changed hands.
spec fn only_hands_out_bergs(before: Fleet, after: Fleet) -> Bool {
  after.depot == before.depot and every at, tug in before.tugs {
    after.tugs[at] == Tug {
      ..tug,
      berg: after.tugs[at].berg,
      minutes_alongside: after.tugs[at].minutes_alongside,
    }
  }
}

// A second order for the same berg only changes its goal.
pub fn Fleet.order(edit self, berg: Int, goal: Point, ice: Ice) {
  claim ropes_nothing(old self, self) and only_hands_out_bergs(old self, self)
  claim every id: Int {
    @orders.get(id) == if id == berg { goal } else { (old @orders).get(id) }
  }

  // A new order joins the end of the queue, and a new goal leaves the queue as it is.
  spec queue = (old @orders).keys()
  claim @orders.keys() == if (old @orders).has(berg) { queue } else { queue + [berg] }

  @orders[berg] = goal
  @dispatch(ice)
}

pub fn Fleet.cast_off(edit self, berg: Int, ice: Ice) {
  claim ropes_nothing(old self, self) and only_hands_out_bergs(old self, self)
  claim every id: Int {
    @orders.get(id) == if id == berg { none } else { (old @orders).get(id) }
  }

  claim every at, tug in old @tugs { tug.berg is none or tug.berg == berg or @tugs[at] == tug }
  claim @orders.keys() == (old @orders).keys().filter(id => id != berg)

  @orders.retain((id, _) => id != berg)
  for at in 0..2 {
    if @tugs[at].berg == berg {
      @tugs[at] = Tug { ..@tugs[at], berg: none, minutes_alongside: 0 }
    }
  }

  @dispatch(ice)
}

// Whether it's at its berth, and will take fuel in the coming minute.
pub fn Fleet.is_filling(self, tug: Tug) -> Bool {
  tug.lies_at_berth() and tug.fuel < tank_size and not @depot.is_dry()
}

pub fn Fleet.can_refuel(self, name: Name) -> Bool {
  tug = @tugs[Int(name)]
  tug.fuel < tank_size and tug.run_home is none and not @is_filling(tug)
}

// Sends a tug home, unless it's full or already refueling.
pub fn Fleet.refuel(edit self, name: Name, ice: Ice) {
  claim ropes_nothing(old self, self) and identical(@orders, old @orders)
  claim (old self).can_refuel(name) or identical(self, old self)

  // It moves nothing and burns nothing, and the other tug keeps its berg.
  claim @depot == old @depot and every at, tug in old @tugs {
    @tugs[at].place == tug.place
      and @tugs[at].fuel == tug.fuel
      and (at == Int(name) or tug.berg is none or @tugs[at] == tug)
  }

  if not @can_refuel(name) { return }
  @tugs[Int(name)].turn_for_home()
  @recalls += 1
  @return_to_duty(ice)
}

pub fn Fleet.can_hurry(self, name: Name) -> Bool {
  tug = @tugs[Int(name)]
  not tug.is_hurrying and tug.has_fuel_to_hurry()
}

// It's running home, and could get there after a minute of hurrying.
spec fn may_hurry(tug: Tug) -> Bool {
  tug.run_home is some(minutes) and minutes > 0 and (minutes == 1 or tug.fuel - 3 >= minutes - 2)
}

// This tug now hurries, if it may. Nothing has moved or burned, and the other tug is as it was.
pub spec fn only_hurries(before: Fleet, after: Fleet, name: Name) -> Bool {
  every at, tug in before.tugs {
    is_hurrying = tug.is_hurrying or (at == Int(name) and may_hurry(tug))
    after.tugs[at] == Tug { ..tug, is_hurrying }
  }
}

// Has a tug race home, if it's on its way there and has fuel to spare.
pub fn Fleet.hurry(edit self, name: Name) {
  claim identical(@orders, old @orders) and @depot == old @depot
  claim only_hurries(old self, self, name)

  if not @can_hurry(name) { return }
  @tugs[Int(name)].is_hurrying = true
  @recalls += 1
}

spec fn Fleet.serves(self, berg: Int) -> Bool { @tugs[0].berg == berg or @tugs[1].berg == berg }

// Gives each waiting order in turn to the nearest free tug.
fn Fleet.dispatch(edit self, ice: Ice) {
  spec queue = (old @orders).keys()

  // No order is given a tug while an older one is left waiting, unless that one's berg has gone.
  claim every turn, id in queue {
    if @serves(id) and not (old self).serves(id) {
      every older in queue[..turn] { @serves(older) or not has_number(ice.bergs, older) }
    }
  }

  claim identical(@orders, old @orders) and only_hands_out_bergs(old self, self)
  claim every at, tug in old @tugs {
    @tugs[at].minutes_alongside == tug.minutes_alongside and (tug.berg is none or @tugs[at] == tug)
  }

  for turn, id in @orders.keys() {
    invariant every older in queue[..turn] { @serves(older) or not has_number(ice.bergs, older) }
    invariant every later in queue[turn..] { @serves(later) == (old self).serves(later) }

    if @tugs.any(tug => tug.berg == id) { continue }
    berg = ice.find(id) else continue
    free = [0, 1].filter(at => @tugs[at].is_free())
    nearest = free.min_by(at => @tugs[at].place.distance_to(berg.place)) else return
    @tugs[nearest].berg = id
  }
}

// Whether it will have its rope on in the coming minute.
spec fn Tug.has_roped(self) -> Bool { @minutes_alongside + 1 >= 15 }

// A tug pulls toward the goal while it has its rope on, could get home after spending 3 liters, and
// the tow isn't over.
spec fn Tug.pull_for(self, berg: Berg, goal: Point, minute: Int) -> Point {
  if @has_roped()
      and reserve_after_work(self, berg, goal) returns _
      and @fuel - 3 >= reserve_after_work(self, berg, goal)
      and tow(berg, goal, minute) returns _ {
    tow(berg, goal, minute)
  } else {
    Point {}
  }
}

// A berg is pulled by its own tug toward its own goal, and not otherwise.
pub spec fn Fleet.pull_for(self, berg: Berg, minute: Int) -> Point {
  opaque

  goal = @orders.get(berg.id) else return Point {}
  if @tugs[0].berg == berg.id { return @tugs[0].pull_for(berg, goal, minute) }
  if @tugs[1].berg == berg.id { @tugs[1].pull_for(berg, goal, minute) } else { Point {} }
}

// Only claims use these two.
fn reserve_after_work(tug: Tug, berg: Berg, goal: Point) -> Size {
  var later = copy tug
  later.work(berg, goal)
  later.minutes_from_berth()
}

fn tow(berg: Berg, goal: Point, minute: Int) -> Point {
  if is_tow_over(berg, goal, minute) { Point {} } else { pull_on(berg, goal) }
}

// A minute costs 3 liters with a pull or at twice the speed, and 1 with any other work or move.
// Nothing else costs any, and a tug gains fuel only while it lies at its berth.
spec fn pays_its_way(before: Tug, after: Tug, pulls: Map<Int, Point>) -> Bool {
  if (before.berg is some(id) and pulls.has(id)) or (before.is_hurrying and before.run_home != 1) {
    after.fuel == before.fuel - 3
  } else if before.place == before.name.berth()
      and after.place == before.place
      and after.fuel >= before.fuel {
    after.fuel <= before.fuel + 20
  } else if before.duty() == :standing_by or before.duty() == :laid_up {
    after.place == before.place and after.fuel == before.fuel
  } else {
    after.fuel == before.fuel - 1
  }
}

// It's a minute nearer home, or two if it's hurrying.
spec fn Tug.way_left(self, minutes: Size) -> Int {
  max(0, minutes - if @is_hurrying { 2 } else { 1 })
}

// No tug begins to hurry by itself. One stops only at its berth, or with no fuel to spare.
spec fn keeps_its_pace(before: Tug, after: Tug) -> Bool {
  after.is_hurrying == (before.is_hurrying and may_hurry(after))
}

// A tug that has turned for home gets nearer. It's free again just when it's there, and is full or
// has 100 liters with the depot dry.
spec fn comes_home(before: Tug, after: Tug, depot: Depot) -> Bool {
  minutes = before.run_home else return true
  if before.way_left(minutes) == 0
      and (after.fuel == 600 or (depot.liters == 0 and after.fuel >= 100)) {
    after.run_home is none and after.place == after.name.berth()
  } else {
    after.run_home is some(left) and left == before.way_left(minutes)
  }
}

// Whether it has this berg on its rope, and that tow is over.
spec fn Tug.finishes(self, id: Int, goal: Point, minute: Int, ice: Ice) -> Bool {
  opaque

  @berg == id
    and @has_roped()
    and ice.find(id) is some(berg)
    and is_tow_over(berg, goal, minute) returns _
    and is_tow_over(berg, goal, minute)
}

pub fn Fleet.pass_minute(edit self, minute: Int, ice: Ice) -> Work {
  claim every berg in ice.bergs {
    pull_in(result.pulls, berg) == (old self).pull_for(berg, minute)
  }

  claim every at, tug in old @tugs { pays_its_way(tug, @tugs[at], result.pulls) }
  claim every at, tug in old @tugs { comes_home(tug, @tugs[at], @depot) }
  claim every at, tug in old @tugs { keeps_its_pace(tug, @tugs[at]) }
  claim gets_its_ration(old @depot, @depot, minute)

  // Running out of fuel never loses an order, or changes its goal or its place in the queue.
  claim @orders.keys() == (old @orders).keys().filter(id => @orders.has(id))
  claim every id, _ in @orders { (old @orders).has(id) }
  claim every id, goal in old @orders {
    @orders.get(id) == goal or any tug in old @tugs { tug.finishes(id, goal, minute, ice) }
  }

  var work = Work { news: @serve_berths(minute) }
  puffins = @move_tug(0, minute, ice, edit work)
  walruses = @move_tug(1, minute, ice, edit work)
  prove every berg in ice.bergs {
    pull_in(work.pulls, berg) == (old self).pull_for(berg, minute)
  }

  if puffins is some(finished) { @cast_off(finished, ice) }
  prove @orders.keys() == (old @orders).keys().filter(id => id != puffins)
  if walruses is some(finished) { @cast_off(finished, ice) }
  @return_to_duty(ice)
  proof queue_keeps_its_order((old @orders).keys(), puffins, walruses, @orders)
  work
}

proof fn queue_keeps_its_order(queue: [Int], first: Int?, second: Int?, orders: Map<Int, Point>) {
  require every id in queue { orders.has(id) == (id != first and id != second) }
  claim queue.filter(id => id != first).filter(id => id != second)
    == queue.filter(id => orders.has(id))

  if queue.size > 0 {
    queue_keeps_its_order(queue[..queue.size - 1], first, second, orders)
  }
}

// Takes any ration, and pumps fuel into each tug that's lying at its berth, with Puffin first.
fn Fleet.serve_berths(edit self, minute: Int) -> List<News> {
  claim gets_its_ration(old @depot, @depot, minute) and identical(@orders, old @orders)
  claim every at, tug in old @tugs {
    @tugs[at] == Tug { ..tug, fuel: @tugs[at].fuel }
      and tug.fuel <= @tugs[at].fuel <= tug.fuel + if tug.lies_at_berth() { 20 } else { 0 }
  }

  var news = List<News>()
  if @depot.take_delivery(minute) { news.push(:ration_came(@depot.level.ration)) }
  if @depot.is_dry() { return news }
  if @tugs[0].lies_at_berth() { @tugs[0].fuel += @depot.pump(@tugs[0].fuel) }
  if @tugs[1].lies_at_berth() { @tugs[1].fuel += @depot.pump(@tugs[1].fuel) }
  if @depot.is_dry() { news.push(:depot_ran_dry) }
  news
}

// One tug's part of the minute. Returns the id of its berg, if that tow is now over.
fn Fleet.move_tug(edit self, at: Size, minute: Int, ice: Ice, edit work: Work) -> Int? {
  spec before = (old @tugs)[at]

  proved require at < 2 and not (@tugs[at].berg is some(id) and work.pulls.has(id))
  claim @tugs[1 - at] == (old @tugs)[1 - at] and @tugs[at].name == before.name
  claim identical(@orders, old @orders) and @depot == old @depot
  claim every id: Int {
    before.berg == id or work.pulls.get(id) == (old work.pulls).get(id)
  }

  claim every berg in ice.bergs {
    if before.berg == berg.id and @orders.get(berg.id) is some(goal) {
      pull_in(work.pulls, berg) == before.pull_for(berg, goal, minute)
    }
  }

  claim pays_its_way(before, @tugs[at], work.pulls) and @tugs[at].fuel <= before.fuel
  claim if before.run_home is some(minutes) {
    @tugs[at].run_home is some(left) and left == before.way_left(minutes)
  }

  claim keeps_its_pace(before, @tugs[at])
  claim if result is some(id) {
    @orders.get(id) is some(goal) and before.finishes(id, goal, minute, ice)
  }

  var tug = @tugs[at], finished: Int? = none
  if tug.berg is some(id) {
    berg = ice.find(id) else panic("a berg that has gone is always cast off")
    goal = @orders.get(id) else panic("a working tug always has an order")
    if tug.carry_out(berg, goal, minute, edit work) { finished = id }
  }

  if tug.run_home is some(minutes) and minutes > 0 { tug.head_home(minutes) }
  @burned += @tugs[at].fuel - tug.fuel
  @tugs[at] = tug
  finished
}

// It tries out its minute's work, and turns for home instead if it couldn't get back after that.
// Returns whether the tow is over.
fn Tug.carry_out(edit self, berg: Berg, goal: Point, minute: Int, edit work: Work) -> Bool {
  var tried = copy self
  tried.work(berg, goal)
  is_over = tried.duty() == :towing and is_tow_over(berg, goal, minute)
  is_pulling = tried.duty() == :towing and not is_over
  tried.fuel -= if is_pulling { pulling_burn } else { running_burn }
  if tried.fuel >= tried.minutes_from_berth() {
    self = tried
    if is_pulling { work.pulls[berg.id] = pull_on(berg, goal) }
  } else {
    @turn_for_home()
    work.news.push(:turned_home(@name, if is_over { none } else { berg.id }))
  }

  is_over
}

// Frees each tug that has come home and has had its fuel, and gives out the orders that wait.
fn Fleet.return_to_duty(edit self, ice: Ice) {
  claim identical(@orders, old @orders) and @depot == old @depot
  claim every at, tug in old @tugs {
    is_ready = tug.run_home == 0 and (tug.fuel == 600 or (@depot.liters == 0 and tug.fuel >= 100))
    @tugs[at] == Tug {
      ..tug,
      berg: if tug.berg is none { @tugs[at].berg } else { tug.berg },
      run_home: if is_ready { none } else { tug.run_home },
    }
  }

  for at in 0..2 {
    fuel = @tugs[at].fuel
    is_fueled = fuel == tank_size or (@depot.is_dry() and fuel >= least_to_set_out)
    if @tugs[at].duty() == :laid_up and is_fueled { @tugs[at].run_home = none }
  }

  @dispatch(ice)
}
