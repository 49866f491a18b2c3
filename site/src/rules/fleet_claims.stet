// What the fleet's claims are written in. None of this runs in the game. Some of it looks like the
// code that it checks, and is kept apart with its own figures, such as 15 minutes to rope a berg
// and 3 liters for a pull, so that one slip can't change both.
part of fleet

// Every tug that's alongside a berg is just as it was.
pub spec fn ropes_nothing(before: Fleet, after: Fleet) -> Bool {
  every at in 0..2 {
    not after.tugs[at].is_alongside() or after.tugs[at] == before.tugs[at]
  }
}

// No tug has moved or changed its course for home, and no fuel has changed hands.
spec fn only_hands_out_bergs(before: Fleet, after: Fleet) -> Bool {
  after.depot == before.depot and every at, tug in before.tugs {
    after.tugs[at] == Tug {
      ..tug,
      berg: after.tugs[at].berg,
      minutes_alongside: after.tugs[at].minutes_alongside,
    }
  }
}

// It's running home, and could get there after a minute of hurrying.
spec fn may_hurry(tug: Tug) -> Bool {
  tug.run_home is some(minutes) and minutes > 0 and (minutes == 1 or tug.fuel - 3 >= minutes - 2)
}

// This tug now hurries, if it may. Nothing has moved or burned, and the other tug is as it was.
pub spec fn only_hurries(before: Fleet, after: Fleet, name: Name) -> Bool {
  every at, tug in before.tugs {
    is_hurrying = tug.is_hurrying or (at == Int(name) and may_hurry(tug))
    after.tugs[at] == Tug { ..tug, is_hurrying }
  }
}

spec fn Fleet.serves(self, berg: Int) -> Bool { @tugs[0].berg == berg or @tugs[1].berg == berg }

// Whether it will have its rope on in the coming minute.
spec fn has_roped(tug: Tug) -> Bool { tug.minutes_alongside + 1 >= 15 }

// A tug pulls toward the goal while it has its rope on, could get home after spending 3 liters, and
// the tow isn't over.
spec fn pull_by(tug: Tug, berg: Berg, goal: Point, minute: Int) -> Point {
  if has_roped(tug)
      and reserve_after_step(tug, berg, goal) returns _
      and tug.fuel - 3 >= reserve_after_step(tug, berg, goal)
      and pull_unless_over(berg, goal, minute) returns _ {
    pull_unless_over(berg, goal, minute)
  } else {
    Point {}
  }
}

// A berg is pulled by its own tug toward its own goal, and not otherwise.
pub spec fn Fleet.pull_for(self, berg: Berg, minute: Int) -> Point {
  opaque

  goal = @orders.get(berg.id) else return Point {}
  if @tugs[0].berg == berg.id { return pull_by(@tugs[0], berg, goal, minute) }
  if @tugs[1].berg == berg.id { pull_by(@tugs[1], berg, goal, minute) } else { Point {} }
}

// These two are plain functions, so that a claim can ask whether they return.
fn reserve_after_step(tug: Tug, berg: Berg, goal: Point) -> Size {
  var later = copy tug
  later.make_for_rope_end(berg, goal)
  later.minutes_from_berth()
}

fn pull_unless_over(berg: Berg, goal: Point, minute: Int) -> Point {
  if is_tow_over(berg, goal, minute) { Point {} } else { pull_on(berg, goal) }
}

// A minute costs 3 liters with a pull or at twice the speed, and 1 with any other work or move.
// Nothing else costs any, and a tug gains fuel only while it lies at its berth.
spec fn pays_its_way(before: Tug, after: Tug, pulls: Map<Int, Point>) -> Bool {
  if (before.berg is some(id) and pulls.has(id)) or (before.is_hurrying and before.run_home != 1) {
    after.fuel == before.fuel - 3
  } else if before.place == before.name.berth()
      and after.place == before.place
      and after.fuel >= before.fuel {
    after.fuel <= before.fuel + 20
  } else if before.duty() == :standing_by or before.duty() == :laid_up {
    after.place == before.place and after.fuel == before.fuel
  } else {
    after.fuel == before.fuel - 1
  }
}

// It's a minute nearer home, or two if it's hurrying.
spec fn way_left(tug: Tug, minutes: Size) -> Int {
  max(0, minutes - if tug.is_hurrying { 2 } else { 1 })
}

// No tug begins to hurry by itself. One stops only at its berth, or with no fuel to spare.
spec fn keeps_its_pace(before: Tug, after: Tug) -> Bool {
  after.is_hurrying == (before.is_hurrying and may_hurry(after))
}

// A tug that has turned for home gets nearer. It's free again just when it's there, and is full or
// has 100 liters with the depot dry.
spec fn comes_home(before: Tug, after: Tug, depot: Depot) -> Bool {
  minutes = before.run_home else return true
  if way_left(before, minutes) == 0
      and (after.fuel == 600 or (depot.liters == 0 and after.fuel >= 100)) {
    after.run_home is none and after.place == after.name.berth()
  } else {
    after.run_home is some(left) and left == way_left(before, minutes)
  }
}

// Whether it has this berg on its rope, and that tow is over.
spec fn finishes(tug: Tug, id: Int, goal: Point, minute: Int, ice: Ice) -> Bool {
  opaque

  tug.berg == id
    and has_roped(tug)
    and ice.find(id) is some(berg)
    and is_tow_over(berg, goal, minute) returns _
    and is_tow_over(berg, goal, minute)
}

proof fn queue_keeps_its_order(queue: [Int], first: Int?, second: Int?, orders: Map<Int, Point>) {
  require every id in queue { orders.has(id) == (id != first and id != second) }
  claim queue.filter(id => id != first).filter(id => id != second)
    == queue.filter(id => orders.has(id))

  if queue.size > 0 {
    queue_keeps_its_order(queue[..queue.size - 1], first, second, orders)
  }
}
