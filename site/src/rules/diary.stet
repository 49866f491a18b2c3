// A season follows from its level, its seed and its orders, so a diary of those is all that has to
// be kept. It's brought back by playing it again.
import json { Json }
import ./calendar { day }
import ./point { Point }
import ./season { Season, first_minute }
import ./supply { Level }
import ./tug { Name }

pub type Command =
  | tow(berg: Int, goal: Point)
  | cast_off(berg: Int)
  | refuel(tug: Name)
  | hurry(tug: Name)

Command is Json

pub data Order { minute: Int, command: Command }

Order is Json {
  version = 2
  fn upgrade(take old: OrderV1) -> Order {
    command: Command = if old.goal is some(goal) {
      :tow(old.berg, goal)
    } else {
      :cast_off(old.berg)
    }

    Order { minute: old.minute, command }
  }
}

// An order as it was kept before there was a Refuel.
data OrderV1 { minute: Int, berg: Int, goal: Point? }
OrderV1 is Json

// A season that's unfinished, and has got as far as `minute`. The current format began when the
// tugs came to need fuel. An older diary can be read, but its orders would no longer bring it back.
pub data Diary {
  level: Level,
  seed: Int,
  minute: Int,
  orders: List<Order> = [],
  is_current_format: Bool = false,
} where first_minute <= minute < level.days * day - 1 and can_be_replayed(orders, minute)

pub Diary is Json {
  is_saved = true
  is_current_format as "has_fuel"
}

// Whether this is the same season as `earlier`, at the same point or a later one.
pub fn Diary.goes_on_from(self, earlier: Diary) -> Bool {
  (@level, @seed) == (earlier.level, earlier.seed)
    and @minute >= earlier.minute
    and @orders.starts_with(earlier.orders)
}

// Saved text may say anything, and a goal too far off for an i32 could overflow a tug's sums.
fn can_be_replayed(orders: [Order], until: Int) -> Bool {
  for i, order in orders {
    earliest = if i == 0 { first_minute } else { orders[i - 1].minute }
    if not (earliest <= order.minute <= until) { return false }
    if order.command is :tow(_, goal) and (i32.of(goal.x) is none or i32.of(goal.y) is none) {
      return false
    }
  }

  true
}

// A season, with every order that it has been given.
pub type Play { pub readonly season: Season, orders: List<Order> = [] }
  // Nothing happens to a season that playing it again wouldn't bring back.
  claim identical(replayed(@season.level, @season.seed, @orders, @season.minute), some(@season))
  claim every order in @orders { order.minute <= @season.minute }

  // The fuel that the fleet accounts for is just what has been supplied by this minute.
  claim @season.has_its_rations()

spec fn Play.is_at(self, level: Level, seed: Int, minute: Int, orders: [Order]) -> Bool {
  @season.level == level and @season.seed == seed and @season.minute == minute and @orders == orders
}

pub fn Play.new(level: Level, seed: Int) -> Play {
  claim result.is_at(level, seed, first_minute, [])

  season = Season(level, seed)

  // Without this step, the type's first claim takes over a minute to prove.
  prove identical(opening(level, seed), some(season))
  Play { season }
}

pub fn Play.pass_minute(edit self) {
  spec start = old @season
  claim start.is_over() or @is_at(start.level, start.seed, start.minute + 1, old @orders)

  @season.pass_minute()
  prove identical(after_minute(old @season), some(@season))
}

pub fn Play.give_order(edit self, command: Command) {
  // The page saves a season after each order, and a finished one would erase what's kept.
  proved require not @season.is_over()
  spec start = old @season
  claim @is_at(
    start.level,
    start.seed,
    start.minute,
    old @orders + [Order { minute: start.minute, command }],
  )

  order = Order { minute: @season.minute, command }
  obey(edit @season, order)
  prove identical(after_order(old @season, order), some(@season))
  @orders.push(order)
}

fn obey(edit season: Season, order: Order) {
  match order.command {
    :tow(berg, goal) => season.order_tow(berg, goal)
    :cast_off(berg) => season.cast_off(berg)
    :refuel(tug) => season.refuel(tug)
    :hurry(tug) => season.hurry(tug)
  }
}

// Returns none once the season is over.
pub fn Play.diary(self) -> Diary? {
  claim (result is none) == @season.is_over()
  claim if result is some(it) {
    it.is_current_format and @is_at(it.level, it.seed, it.minute, it.orders)
  }

  if @season.is_over() { return none }
  Diary {
    level: @season.level,
    seed: @season.seed,
    minute: @season.minute,
    orders: @orders,
    is_current_format: true,
  }
}

pub fn Play.resume(diary: Diary) -> Play {
  claim result.is_at(diary.level, diary.seed, diary.minute, diary.orders)

  var play = Play(diary.level, diary.seed)
  for order in diary.orders {
    play.run_to(order.minute)
    play.give_order(order.command)
  }

  play.run_to(diary.minute)
  play
}

// So a season that's resumed is the very one that wrote the diary, down to its random numbers.
pub proof fn comes_back_the_same(left: Play, diary: Diary, resumed: Play) {
  require left.is_at(diary.level, diary.seed, diary.minute, diary.orders)
  require resumed.is_at(diary.level, diary.seed, diary.minute, diary.orders)
  claim identical(resumed, left)
}

fn Play.run_to(edit self, minute: Int) {
  proved require @season.minute <= minute < @season.level.days * day
  claim @is_at(old @season.level, old @season.seed, minute, old @orders)

  while @season.minute < minute { @pass_minute() }
}

// The season that these orders lead to by this minute. It and its steps are none if a rule panics.
spec fn replayed(level: Level, seed: Int, orders: [Order], minute: Int) -> Season? {
  decreases (orders.size, max(minute, 0))

  if orders.last() is some(last) and last.minute >= minute {
    after_order(try replayed(level, seed, orders[..orders.size - 1], minute), last)
  } else if minute > first_minute {
    after_minute(try replayed(level, seed, orders, minute - 1))
  } else {
    opening(level, seed)
  }
}

spec fn opening(level: Level, seed: Int) -> Season? {
  opaque

  if Season(level, seed) returns _ { Season(level, seed) } else { none }
}

spec fn after_order(season: Season, order: Order) -> Season? {
  opaque

  if obeying(season, order) returns _ { obeying(season, order) } else { none }
}

spec fn after_minute(season: Season) -> Season? {
  opaque

  if a_minute_later(season) returns _ { a_minute_later(season) } else { none }
}

// Only claims use these two, since a claim can't edit a season.
fn obeying(take season: Season, order: Order) -> Season {
  obey(edit season, order)
  season
}

fn a_minute_later(take season: Season) -> Season {
  season.pass_minute()
  season
}
