// Looks ahead by running a copy of a berg through the same rules. It allows for melting and fuel,
// but can't know how a berg will split or roll.
import ./berg { Berg }
import ./calendar { day, hour }
import ./ferry { blocks_lane, is_clear, patience, timetable }
import ./fleet { Fleet }
import ./ice { is_gone }
import ./point { Point }
import ./season { Season }
import ./tug { Tug }

pub const horizon = 12 * hour
const minutes_between_points = 10
const minutes_between_refreshes = 20

// What an order will burn, without the runs home, until the horizon or the season's end. It waits
// for fuel if it's ever without a tug while one has turned for home.
pub data Cost { liters: Int = 0, is_broken_off: Bool = false, waits_for_fuel: Bool = false }

pub data Outlook {
  tow: List<Point> = [],          // Its path until a tug last lets go, if it's to be towed.
  drift: List<Point> = [],        // Its path from then on.
  is_left_aground: Bool = false,  // Whether the tow ends with it aground.
  ends_aground: Bool = false,
  minutes_in_lane: Set<Int> = Set(),
  cost: Cost = Cost {},
}

fn Outlook.note(edit self, berg: Berg, minute: Int) {
  if minute % minutes_between_points == 0 { @drift.push(berg.place) }
  if blocks_lane(berg) { _ = @minutes_in_lane.add(minute) }
}

// A tug lets go here, so the path until now belongs to the tow.
fn Outlook.let_go(edit self, place: Point) { @tow.append(replace(edit @drift, [place]) + [place]) }

// The berg has gone, or has got to the horizon.
fn Outlook.finish(edit self, berg: Berg) {
  @drift.push(berg.place)
  @ends_aground = berg.is_aground()
}

// A tow that's under way, or is yet to begin, is drawn to the very end.
fn Outlook.finish_tow(edit self, berg: Berg, fleet: Fleet) {
  @finish(berg)
  if @tow.is_empty() or fleet.tug_on(berg.id)?.duty() == :towing {
    @tow.append(replace(edit @drift, []))
  }
}

// Returns the outlook for a berg that has no order.
fn follow(season: Season, as_it_is: Berg) -> Outlook {
  var berg = copy as_it_is, ahead = Outlook { drift: [as_it_is.place] }
  for minute in season.minute + 1..=season.minute + horizon {
    berg.move(minute, Point {})
    _ = berg.melt(minute)
    if is_gone(berg) { break }
    ahead.note(berg, minute)
  }

  ahead.finish(berg)
  ahead
}

// Returns the outlook for each berg that the fleet has an order for, by its id. Each tow depends on
// the others, so this plays them all out together.
fn rehearse(season: Season, take fleet: Fleet) -> Map<Int, Outlook> {
  var ice = season.ice.unbreakable(fleet.orders.keys())
  var outlooks = Map.of(ice.bergs, berg => (berg.id, Outlook { drift: [berg.place] }))
  for minute in season.minute + 1..=season.minute + horizon {
    tugs = copy fleet.tugs
    pulls = fleet.pass_minute(minute, ice).pulls
    if minute < season.level.days * day { note_costs(edit outlooks, tugs, fleet) }
    for at, tug in tugs {
      id = tug.berg else continue
      is_over = not fleet.orders.has(id)
      if is_over or (tug.duty() == :towing and fleet.tugs[at].berg != id) {
        berg = ice.find(id) else panic("a berg that has gone is always cast off")
        outlooks[id].let_go(berg.place)
        outlooks[id].is_left_aground = is_over and berg.is_aground()
      }
    }

    for berg in ice.drift(minute, pulls) {
      outlooks[berg.id].finish_tow(berg, fleet)
      fleet.cast_off(berg.id, ice)
    }

    for berg in ice.bergs { outlooks[berg.id].note(berg, minute) }
  }

  for berg in ice.bergs { outlooks[berg.id].finish_tow(berg, fleet) }
  outlooks
}

// Adds one minute to the orders' costs. `tugs` are as they were before it.
fn note_costs(edit outlooks: Map<Int, Outlook>, tugs: [Tug], fleet: Fleet) {
  for at, tug in tugs {
    id = tug.berg else continue
    if fleet.tugs[at].run_home is none {
      outlooks[id].cost.liters += tug.fuel - fleet.tugs[at].fuel
    } else if fleet.orders.has(id) {
      outlooks[id].cost.is_broken_off = true
    }
  }

  if fleet.tugs.any(tug => tug.run_home is not none) {
    for id in fleet.waiting() { outlooks[id].cost.waits_for_fuel = true }
  }
}

// Returns the departure time of the sailing that's waiting for this berg to leave the lane.
pub fn sailing_held_by(berg: Berg, season: Season) -> Int? {
  due = try season.next_due()
  if due <= season.minute and blocks_lane(berg) { due } else { none }
}

// What an outlook was made from. A berg gets a new `gives_way_at` whenever it splits or rolls.
data Basis { orders: List<(Int, Point)> = [], recalls: Int = 0, gives_way_at: Int, period: Int }

fn basis_for(berg: Berg, season: Season) -> Basis {
  if season.fleet.orders.has(berg.id) {
    // These all fall due together, so that they share a rehearsal.
    Basis {
      orders: season.fleet.orders.map((id, goal) => (id, goal)),
      recalls: season.fleet.recalls,
      gives_way_at: berg.gives_way_at,
      period: season.minute / minutes_between_refreshes,
    }
  } else {
    // Adding the id spreads the work over the minutes.
    period = (season.minute + berg.id) / minutes_between_refreshes
    Basis { gives_way_at: berg.gives_way_at, period }
  }
}

// Keeps an outlook for each berg, since making them all for each frame would be slow.
pub type Lookout { outlooks: Map<Int, (Basis, Outlook)> = Map() }

// It has no outlooks until it's refreshed.
pub fn Lookout.empty() -> Lookout { Lookout {} }

pub fn Lookout.new(season: Season) -> Lookout {
  var lookout = Lookout.empty()
  lookout.refresh(season)
  lookout
}

pub fn Lookout.refresh(edit self, season: Season) {
  @outlooks.retain((id, _) => season.ice.find(id) is not none)
  stale = season.ice.bergs.filter(berg => @outlooks.get(berg.id)?.0 != basis_for(berg, season))
  @renew(season, season.fleet, stale)
}

// Returns the outlooks as they'd be if this berg were ordered to `goal` now. With no goal, its
// order stays as it is.
pub fn Lookout.supposing(take self, season: Season, berg: Berg, goal: Point?) -> Lookout {
  var fleet = copy season.fleet
  if goal is some(target) { fleet.order(berg.id, target, season.ice) }
  affected = season.ice.bergs.filter(other => {
    other.id == berg.id or (goal is not none and fleet.orders.has(other.id))
  })

  @renew(season, fleet, affected)
  self
}

fn Lookout.renew(edit self, season: Season, fleet: Fleet, bergs: [Berg]) {
  has_orders = bergs.any(berg => fleet.orders.has(berg.id))
  var towed = if has_orders { rehearse(season, fleet) } else { Map<Int, Outlook>() }
  for berg in bergs {
    outlook = towed.swap_remove(berg.id) else follow(season, berg)
    @outlooks[berg.id] = (basis_for(berg, season), outlook)
  }
}

pub fn Lookout.on(self, berg: Int) -> read Outlook? { (try @outlooks.get(berg)).1 }

pub fn Lookout.has_in_lane(self, berg: Int, minute: Int) -> Bool {
  @on(berg) is some(outlook) and outlook.minutes_in_lane.has(minute)
}

fn Lookout.is_lane_blocked(self, from: Int, until: Int) -> Bool {
  for minute in from..until {
    if not @outlooks.any((id, _) => @has_in_lane(id, minute)) { return false }
  }

  true
}

// Whether a berg will be in the lane while this sailing is due and hasn't left.
fn Lookout.will_stop(self, berg: Int, due: Int, now: Int) -> Bool {
  // The ferry is still at its quay if some berg has been in the lane in every minute until then.
  claim result == any minute in max(due, now + 1)..=due + 60 {
    @has_in_lane(berg, minute) and every waited in max(due, now + 1)..minute {
      any other, _ in @outlooks { @has_in_lane(other, waited) }
    }
  }

  first = max(due, now + 1)
  for minute in first..=due + patience {
    if @has_in_lane(berg, minute) { return @is_lane_blocked(first, minute) }
  }

  false
}

// Returns the departure times of the sailings that a berg will delay or cancel.
pub fn Lookout.blocked_sailings(self, season: Season, berg: Int) -> List<Int> {
  coming = List.filled_by(season.sailings_in_all(), timetable)[season.ferry.log.size..]
  coming.filter(due => due <= season.minute + horizon and @will_stop(berg, due, season.minute))
}

// Returns the departure time of the first sailing that a berg is in the way of, or will be.
pub fn Lookout.threat(self, season: Season, berg: Berg) -> Int? {
  // Whatever was forecast, a berg that's keeping the ferry waiting is never passed off as harmless.
  claim if season.next_due() is some(due) and due <= season.minute and not is_clear([berg]) {
    result == due
  }

  if sailing_held_by(berg, season) is some(due) { return due }
  @blocked_sailings(season, berg.id).first()
}
