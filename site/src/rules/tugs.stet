// The two tugs, and the tows that they've been ordered to make.
import ./berg { Berg }
import ./fjord
import ./ice { Ice, has_number, pull_in }
import ./point { Point, meter }

const free_speed = 17 * meter
const rope_length = 60 * meter
const near_enough = 12 * meter
const roping_minutes = 15

pub table Name | label: Str {
  puffin       | "Puffin"
  walrus       | "Walrus"
}

pub type Duty = standing_by | fetching | roping | towing

// `berg` is the id of the one that it's working on, and `last_step` is how it last moved.
pub data Tug {
  key name: Name,
  place: Point,
  last_step: Point = Point { y: -1 },
  berg: Int? = none,
  minutes_alongside: Size = 0,
}

pub fn Tug.is_alongside(self) -> Bool { @minutes_alongside > 0 }

pub fn Tug.duty(self) -> Duty {
  if @berg is none { return :standing_by }
  if not @is_alongside() { return :fetching }
  if @minutes_alongside < roping_minutes { :roping } else { :towing }
}

pub fn Tug.roping_left(self) -> Int { max(0, roping_minutes - @minutes_alongside) }

// A heavy berg is slower to tow.
pub fn pull_on(berg: Berg, goal: Point) -> Point {
  berg.place.step_toward(goal, 900 * meter / (60 + berg.side()))
}

// A tow is over when the berg has arrived, or when the bottom holds it against the pull.
pub fn is_tow_over(berg: Berg, goal: Point, minute: Int) -> Bool {
  var tried = copy berg
  tried.move(minute, pull_on(berg, goal))
  berg.place.distance_to(goal) <= near_enough or tried.place == berg.place
}

spec fn Tug.can_reach(self, berg: Berg) -> Bool {
  @place.distance_to(berg.place) <= berg.radius() + rope_length + near_enough
}

// Heads for the end of the rope, on the side of the berg that faces the goal.
fn Tug.work(edit self, berg: Berg, goal: Point) {
  // Its time alongside starts only once it has got there.
  claim @berg == old @berg
  claim @minutes_alongside
    == old @minutes_alongside + if old @is_alongside() or @can_reach(berg) { 1 } else { 0 }

  rope_end = berg.radius() + rope_length
  station = fjord.off_the_rocks(berg.place.plus(goal.minus(berg.place).with_length(rope_end)))
  step = @place.step_toward(station, free_speed)
  @place = fjord.off_the_rocks(@place.plus(step))
  if step != Point {} { @last_step = step }
  if @is_alongside() or @place.distance_to(berg.place) <= rope_end + near_enough {
    @minutes_alongside += 1
  }
}

// `orders` has the goal for each berg by its id, with the oldest order first.
pub type Fleet { pub readonly tugs: [Tug; 2], pub readonly orders: Map<Int, Point> = Map() }
  // The two tugs never work on the same berg.
  claim @tugs[0].berg is none or @tugs[0].berg != @tugs[1].berg

  // A tug works only to an order, and has to rope each berg afresh.
  claim every tug in @tugs {
    if tug.berg is some(id) { @orders.has(id) } else { tug.minutes_alongside == 0 }
  }

pub fn Fleet.new() -> Fleet {
  Fleet {
    tugs: [
      Tug { name: :puffin, place: Point.from_meters(2100.0, 1520.0) },
      Tug { name: :walrus, place: Point.from_meters(2500.0, 1520.0) },
    ],
  }
}

pub fn Fleet.tug_on(self, berg: Int) -> Tug? { @tugs.first_where(tug => tug.berg == berg) }

// Returns the ids of the bergs that no tug has been free to take yet.
pub fn Fleet.waiting(self) -> List<Int> { @orders.keys().filter(id => @tug_on(id) is none) }

// Every tug that's alongside a berg is just as it was.
pub spec fn ropes_nothing(before: Fleet, after: Fleet) -> Bool {
  every at in 0..2 {
    not after.tugs[at].is_alongside() or after.tugs[at] == before.tugs[at]
  }
}

// A second order for the same berg only changes its goal.
pub fn Fleet.order(edit self, berg: Int, goal: Point, ice: Ice) {
  claim ropes_nothing(old self, self)
  claim every id: Int {
    @orders.get(id) == if id == berg { goal } else { (old @orders).get(id) }
  }

  // A new order joins the end of the queue, and a new goal leaves the queue as it is.
  spec queue = (old @orders).keys()
  claim @orders.keys() == if (old @orders).has(berg) { queue } else { queue + [berg] }

  @orders[berg] = goal
  @dispatch(ice)
}

pub fn Fleet.cast_off(edit self, berg: Int, ice: Ice) {
  claim ropes_nothing(old self, self)
  claim every id: Int {
    @orders.get(id) == if id == berg { none } else { (old @orders).get(id) }
  }

  claim every at, tug in old @tugs { tug.berg is none or tug.berg == berg or @tugs[at] == tug }
  claim @orders.keys() == (old @orders).keys().filter(id => id != berg)

  @orders.retain((id, _) => id != berg)
  for at in 0..2 {
    if @tugs[at].berg == berg {
      @tugs[at] = Tug { ..@tugs[at], berg: none, minutes_alongside: 0 }
    }
  }

  @dispatch(ice)
}

spec fn Fleet.serves(self, berg: Int) -> Bool { @tugs[0].berg == berg or @tugs[1].berg == berg }

// Gives each waiting order in turn to the nearest free tug.
fn Fleet.dispatch(edit self, ice: Ice) {
  spec queue = (old @orders).keys()

  // No order is given a tug while an older one is left waiting, unless that one's berg has gone.
  claim every turn, id in queue {
    if @serves(id) and not (old self).serves(id) {
      every older in queue[..turn] { @serves(older) or not has_number(ice.bergs, older) }
    }
  }

  claim identical(@orders, old @orders)
  claim every at, tug in old @tugs {
    @tugs[at].minutes_alongside == tug.minutes_alongside and (tug.berg is none or @tugs[at] == tug)
  }

  for turn, id in @orders.keys() {
    invariant every older in queue[..turn] { @serves(older) or not has_number(ice.bergs, older) }
    invariant every later in queue[turn..] { @serves(later) == (old self).serves(later) }

    if @tugs.any(tug => tug.berg == id) { continue }
    berg = ice.find(id) else continue
    free = [0, 1].filter(at => @tugs[at].berg is none)
    nearest = free.min_by(at => @tugs[at].place.distance_to(berg.place)) else return
    @tugs[nearest].berg = id
  }
}

// Whether a tug will have its rope on this berg in the coming minute.
pub spec fn Fleet.has_roped(self, berg: Int) -> Bool {
  any tug in @tugs { tug.berg == berg and tug.minutes_alongside + 1 >= 15 }
}

// A berg is pulled toward its own goal while it's roped and its tow isn't over, and not otherwise.
pub spec fn Fleet.pull_for(self, berg: Berg, minute: Int) -> Point {
  opaque

  goal = @orders.get(berg.id) else return Point {}
  if @has_roped(berg.id) and tow(berg, goal, minute) returns _ {
    tow(berg, goal, minute)
  } else {
    Point {}
  }
}

// Only claims use this.
fn tow(berg: Berg, goal: Point, minute: Int) -> Point {
  if is_tow_over(berg, goal, minute) { Point {} } else { pull_on(berg, goal) }
}

// Moves the tugs, and returns the pull on each berg that's in tow, by its id.
pub fn Fleet.pass_minute(edit self, minute: Int, ice: Ice) -> Map<Int, Point> {
  claim every berg in ice.bergs { pull_in(result, berg) == (old self).pull_for(berg, minute) }
  claim every id, _ in @orders { (old @orders).has(id) }

  var pulls = Map<Int, Point>()
  for at in 0..2 {
    invariant every id, _ in @orders { (old @orders).has(id) }

    // A tug that's yet to move is as it was, unless it has just been given a berg.
    invariant every later in at..2 {
      if (old @tugs)[later].berg is some(id) {
        @tugs[later] == (old @tugs)[later] and @orders.get(id) == (old @orders).get(id)
      } else {
        @tugs[later].minutes_alongside == 0
      }
    }

    invariant every berg in ice.bergs {
      if any done in 0..at { (old @tugs)[done].berg == berg.id } {
        pull_in(pulls, berg) == (old self).pull_for(berg, minute)
      } else {
        not pulls.has(berg.id)
      }
    }

    id = @tugs[at].berg else continue
    berg = ice.find(id) else panic("a berg that has gone is always cast off")
    goal = @orders.get(id) else panic("a working tug always has an order")
    @tugs[at].work(berg, goal)
    prove (@tugs[at].duty() == :towing) == ((old @tugs)[at].berg == id and (old self).has_roped(id))
    prove every other in ice.bergs { other.id != id or other == berg }
    if @tugs[at].duty() != :towing { continue }
    if is_tow_over(berg, goal, minute) {
      @cast_off(id, ice)
    } else {
      pulls[id] = pull_on(berg, goal)
    }
  }

  pulls
}
