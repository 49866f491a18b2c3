// Looks ahead by running a copy of a berg through the same rules. It allows for melting, but can't
// know how a berg will split or roll.
import random
import ./berg { Berg }
import ./calendar { hour }
import ./ferry { blocks_lane, is_clear, patience, timetable }
import ./ice { is_gone }
import ./point { Point }
import ./season { Season }
import ./tugs { Fleet, is_tow_over, pull_on }

pub const horizon = 12 * hour
const minutes_between_points = 10
const minutes_between_refreshes = 20

pub data Outlook {
  tow: List<Point> = [],          // Its path until the tug lets go, if it's to be towed.
  drift: List<Point> = [],        // Its path from then on.
  is_left_aground: Bool = false,  // Whether the tow ends with it aground.
  ends_aground: Bool = false,
  minutes_in_lane: Set<Int> = Set(),
}

// `start` is the minute at which the rope goes on. It's none if that's beyond the horizon.
data Tow { goal: Point, start: Int? = none }

// Returns the tow for each of the fleet's orders, by its berg's id. An order's turn depends on all
// those ahead of it, so this plays them out until each has a tug alongside.
fn rehearse(season: Season, take fleet: Fleet) -> Map<Int, Tow> {
  var tows = Map.of(fleet.orders.keys(), id => (id, Tow { goal: fleet.orders[id] }))
  var ice = season.ice.unbreakable(fleet.orders.keys()), rng = random.new(0)
  for minute in season.minute..season.minute + horizon {
    for tug in fleet.tugs {
      if tug.is_alongside() and tug.berg is some(id) and tows[id].start is none {
        tows[id].start = minute + tug.roping_left()
      }
    }

    if fleet.orders.all((id, _) => tows[id].start is not none) { break }
    pulls = fleet.pass_minute(minute + 1, ice)
    for seen in ice.pass_minute(minute + 1, pulls, edit rng) {
      if is_gone(seen.berg) { fleet.cast_off(seen.berg.id, ice) }
    }
  }

  tows
}

fn follow(season: Season, as_it_is: Berg, tow: Tow?) -> Outlook {
  var berg = copy as_it_is
  var ahead = Outlook {}, path: List<Point> = [berg.place], towing_to = tow?.goal
  for minute in season.minute + 1..=season.minute + horizon {
    var pull = Point {}
    if towing_to is some(target) and tow?.start is some(start) and minute >= start {
      if is_tow_over(berg, target, minute) {
        ahead.tow = replace(edit path, [berg.place]) + [berg.place]
        ahead.is_left_aground = berg.is_aground()
        towing_to = none
      } else {
        pull = pull_on(berg, target)
      }
    }

    berg.move(minute, pull)
    _ = berg.melt(minute)
    if is_gone(berg) { break }
    if minute % minutes_between_points == 0 { path.push(berg.place) }
    if blocks_lane(berg) { _ = ahead.minutes_in_lane.add(minute) }
  }

  path.push(berg.place)
  if towing_to is none { ahead.drift = path } else { ahead.tow = path }
  ahead.ends_aground = berg.is_aground()
  ahead
}

// Returns the departure time of the sailing that's waiting for this berg to leave the lane.
pub fn sailing_held_by(berg: Berg, season: Season) -> Int? {
  due = try season.next_due()
  if due <= season.minute and blocks_lane(berg) { due } else { none }
}

// What an outlook was made from. A berg gets a new `gives_way_at` whenever it splits or rolls.
data Basis { orders: List<(Int, Point)> = [], gives_way_at: Int, period: Int }

fn basis_for(berg: Berg, season: Season) -> Basis {
  if season.fleet.orders.has(berg.id) {
    // These all fall due together, so that they share a rehearsal.
    Basis {
      orders: season.fleet.orders.map((id, goal) => (id, goal)),
      gives_way_at: berg.gives_way_at,
      period: season.minute / minutes_between_refreshes,
    }
  } else {
    // Adding the id spreads the work over the minutes.
    period = (season.minute + berg.id) / minutes_between_refreshes
    Basis { gives_way_at: berg.gives_way_at, period }
  }
}

// Keeps an outlook for each berg, since making them all for each frame would be slow.
pub type Lookout { outlooks: Map<Int, (Basis, Outlook)> = Map() }

pub fn Lookout.new(season: Season) -> Lookout {
  var lookout = Lookout {}
  lookout.refresh(season)
  lookout
}

pub fn Lookout.refresh(edit self, season: Season) {
  @outlooks.retain((id, _) => season.ice.find(id) is not none)
  stale = season.ice.bergs.filter(berg => @outlooks.get(berg.id)?.0 != basis_for(berg, season))
  has_orders = stale.any(berg => season.fleet.orders.has(berg.id))
  tows = if has_orders { rehearse(season, season.fleet) } else { Map<Int, Tow>() }
  for berg in stale { @renew(season, berg, tows) }
}

// Returns the outlooks as they'd be if this berg were ordered to `goal` now. With no goal, its
// order stays as it is.
pub fn Lookout.supposing(take self, season: Season, berg: Berg, goal: Point?) -> Lookout {
  var fleet = copy season.fleet, affected: List<Int> = [berg.id]
  if goal is some(target) {
    // A new order goes last, but a new goal changes when a tug comes free for those that wait.
    if fleet.orders.has(berg.id) { affected.extend(fleet.waiting()) }
    fleet.order(berg.id, target, season.ice)
  }

  tows = if fleet.orders.has(berg.id) { rehearse(season, fleet) } else { Map<Int, Tow>() }
  for other in season.ice.bergs {
    if affected.has(other.id) { @renew(season, other, tows) }
  }

  self
}

fn Lookout.renew(edit self, season: Season, berg: Berg, tows: Map<Int, Tow>) {
  @outlooks[berg.id] = (basis_for(berg, season), follow(season, berg, tows.get(berg.id)))
}

pub fn Lookout.on(self, berg: Int) -> read Outlook? { (try @outlooks.get(berg)).1 }

pub fn Lookout.has_in_lane(self, berg: Int, minute: Int) -> Bool {
  @on(berg) is some(outlook) and outlook.minutes_in_lane.has(minute)
}

fn Lookout.is_lane_blocked(self, from: Int, until: Int) -> Bool {
  for minute in from..until {
    if not @outlooks.any((id, _) => @has_in_lane(id, minute)) { return false }
  }

  true
}

// Whether a berg will be in the lane while this sailing is due and hasn't left.
fn Lookout.will_stop(self, berg: Int, due: Int, now: Int) -> Bool {
  // The ferry is still at its quay if some berg has been in the lane in every minute until then.
  claim result == any minute in max(due, now + 1)..=due + 60 {
    @has_in_lane(berg, minute) and every waited in max(due, now + 1)..minute {
      any other, _ in @outlooks { @has_in_lane(other, waited) }
    }
  }

  first = max(due, now + 1)
  for minute in first..=due + patience {
    if @has_in_lane(berg, minute) { return @is_lane_blocked(first, minute) }
  }

  false
}

// Returns the departure times of the sailings that a berg will delay or cancel.
pub fn Lookout.blocked_sailings(self, season: Season, berg: Int) -> List<Int> {
  coming = List.filled_by(season.sailings_in_all(), timetable)[season.ferry.log.size..]
  coming.filter(due => due <= season.minute + horizon and @will_stop(berg, due, season.minute))
}

// Returns the departure time of the first sailing that a berg is in the way of, or will be.
pub fn Lookout.threat(self, season: Season, berg: Berg) -> Int? {
  // Whatever was forecast, a berg that's keeping the ferry waiting is never passed off as harmless.
  claim if season.next_due() is some(due) and due <= season.minute and not is_clear([berg]) {
    result == due
  }

  if sailing_held_by(berg, season) is some(due) { return due }
  @blocked_sailings(season, berg.id).first()
}
