// One tug: how it fetches, ropes and tows a berg, how it runs home, and what that burns.
import json { Json }
import ./berg { Berg }
import ./fjord
import ./fuel { tank_size }
import ./point { Point, meter }

const free_speed = 17 * meter
const rope_length = 60 * meter
const near_enough = 12 * meter
const roping_minutes = 15

// These are the liters that a minute burns.
const pulling_burn = 3
const hurrying_burn = 3
const running_burn = 1

pub table Name | label: Str {
  puffin       | "Puffin"
  walrus       | "Walrus"
}

pub Name is Json

pub table Name.berth(self) -> Point {
  :puffin => Point { x: 2100 * meter, y: 1520 * meter }
  :walrus => Point { x: 2500 * meter, y: 1520 * meter }
}

pub type Duty = standing_by | fetching | roping | towing | running_home | laid_up

// `berg` is the id of the one that it's working on, and `last_step` is how it last moved. Once it
// has turned for home, `run_home` counts down the minutes to its berth at the usual speed, and then
// stays at 0 until it may take orders again.
pub data Tug {
  key name: Name,
  place: Point,
  last_step: Point = Point { y: -1 },
  berg: Int? = none,
  minutes_alongside: Size = 0,
  fuel: Int = tank_size,
  run_home: Size? = none,
  is_hurrying: Bool = false,
}

pub fn Tug.is_alongside(self) -> Bool { @minutes_alongside > 0 }

pub fn Tug.duty(self) -> Duty {
  if @run_home is some(minutes) {
    return if minutes > 0 { :running_home } else { :laid_up }
  }

  if @berg is none { return :standing_by }
  if not @is_alongside() { return :fetching }
  if @minutes_alongside < roping_minutes { :roping } else { :towing }
}

pub fn Tug.is_free(self) -> Bool { @berg is none and @run_home is none }

pub fn Tug.lies_at_berth(self) -> Bool {
  @duty() is :standing_by | :laid_up and @place == @name.berth()
}

// Returns how long it would take to get home, which is also the liters that it has to keep.
pub fn Tug.minutes_from_berth(self) -> Size {
  if @run_home is some(minutes) { return minutes }
  if @place == @name.berth() { 0 } else { Size(@place.distance_to(@name.berth()) / free_speed) + 1 }
}

pub fn Tug.turn_for_home(edit self) {
  @run_home = @minutes_from_berth()
  @berg = none
  @minutes_alongside = 0
}

// Each minute that's saved costs a liter more, and it has to keep one for each minute of the way.
// The last minute is an ordinary one, so that needs none to spare.
pub fn Tug.has_fuel_to_hurry(self) -> Bool {
  @run_home is some(minutes) and (minutes == 1 or 1 < minutes < @fuel)
}

pub fn Tug.head_home(edit self, minutes_left: Size) {
  start = @place
  @step_home(minutes_left)
  if @is_hurrying and minutes_left > 1 {
    @step_home(minutes_left - 1)
    @last_step = @place.minus(start)
    @fuel -= hurrying_burn
  } else {
    @fuel -= running_burn
  }

  if not @has_fuel_to_hurry() { @is_hurrying = false }
}

// Each step is an equal share of the way, so the run takes just the minutes that it kept fuel for.
fn Tug.step_home(edit self, minutes_left: Size) {
  require minutes_left > 0

  gap = @name.berth().minus(@place)
  @last_step = Point { x: gap.x / minutes_left, y: gap.y / minutes_left }
  @place = if minutes_left == 1 {
    @name.berth()
  } else {
    fjord.off_the_rocks(@place.plus(@last_step))
  }

  @run_home = minutes_left - 1
}

// A heavy berg is slower to tow.
pub fn pull_on(berg: Berg, goal: Point) -> Point {
  berg.place.step_toward(goal, 900 * meter / (60 + berg.side()))
}

// A tow is over when the berg has arrived, or when the bottom holds it against the pull.
pub fn is_tow_over(berg: Berg, goal: Point, minute: Int) -> Bool {
  var tried = copy berg
  tried.move(minute, pull_on(berg, goal))
  berg.place.distance_to(goal) <= near_enough or tried.place == berg.place
}

// `dropped` is the berg that the tug was working on, unless its tow was over anyway.
pub type News = turned_home(tug: Name, dropped: Int?) | depot_ran_dry | ration_came(liters: Int)

// What the fleet did in a minute. `pulls` has the pull on each berg that's in tow, by its id.
pub data MinuteReport { pulls: Map<Int, Point> = Map(), news: List<News> = [] }

// It tries out its minute's work, and turns for home instead if it couldn't get back after that.
// Returns whether the tow is over.
pub fn Tug.work_or_turn_home(
  edit self,
  berg: Berg,
  goal: Point,
  minute: Int,
  edit report: MinuteReport,
) -> Bool {
  var tried = copy self
  tried.make_for_rope_end(berg, goal)
  is_over = tried.duty() == :towing and is_tow_over(berg, goal, minute)
  is_pulling = tried.duty() == :towing and not is_over
  tried.fuel -= if is_pulling { pulling_burn } else { running_burn }
  if tried.fuel >= tried.minutes_from_berth() {
    self = tried
    if is_pulling { report.pulls[berg.id] = pull_on(berg, goal) }
  } else {
    @turn_for_home()
    report.news.push(:turned_home(@name, if is_over { none } else { berg.id }))
  }

  is_over
}

spec fn Tug.can_reach(self, berg: Berg) -> Bool {
  @place.distance_to(berg.place) <= berg.radius() + rope_length + near_enough
}

// Heads for the end of the rope, on the side of the berg that faces the goal.
pub fn Tug.make_for_rope_end(edit self, berg: Berg, goal: Point) {
  // Its time alongside starts only once it has got there.
  claim @berg == old @berg
  claim @minutes_alongside
    == old @minutes_alongside + if old @is_alongside() or @can_reach(berg) { 1 } else { 0 }

  rope_end = berg.radius() + rope_length
  station = fjord.off_the_rocks(berg.place.plus(goal.minus(berg.place).with_length(rope_end)))
  step = @place.step_toward(station, free_speed)
  @place = fjord.off_the_rocks(@place.plus(step))
  if step != Point {} { @last_step = step }
  if @is_alongside() or @place.distance_to(berg.place) <= rope_end + near_enough {
    @minutes_alongside += 1
  }
}
