// Looks ahead by running a copy of a berg through the same rules. It allows for melting, but can't
// know how a berg will split or roll.
import ./berg { Berg }
import ./calendar { hour }
import ./ferry { blocks_lane, patience, timetable }
import ./ice { is_gone }
import ./point { Point }
import ./season { Season }
import ./tugs { is_tow_over, pull_on }

pub const horizon = 12 * hour
const minutes_between_points = 10
const minutes_between_refreshes = 20

pub data Outlook {
  tow: List<Point> = [],          // Its path until the tug lets go, if it's to be towed.
  drift: List<Point> = [],        // Its path from then on.
  is_left_aground: Bool = false,  // Whether the tow ends with it aground.
  ends_aground: Bool = false,
  blocked_sailings: List<Int> = [],  // The departure times at which it would be in the lane.
}

// Returns each coming sailing's departure time, by the minute at which it needs the lane. For one
// that's already waiting, that's its last chance.
fn lane_checks(season: Season) -> Map<Int, Int> {
  coming = List.filled_by(season.sailings_in_all(), timetable)
  Map.of(
    coming[season.ferry.log.size..],
    due => (if due > season.minute { due } else { due + patience }, due),
  )
}

pub fn outlook(season: Season, start: Berg, goal: Point?) -> Outlook {
  var berg = copy start
  tow_starts = season.minute + season.fleet.minutes_to_rope(berg)
  checks = lane_checks(season)
  var ahead = Outlook {}, path: List<Point> = [berg.place], towing_to = goal
  for minute in season.minute + 1..=season.minute + horizon {
    var pull = Point {}
    if minute >= tow_starts and towing_to is some(target) {
      if is_tow_over(berg, target, minute) {
        ahead.tow = replace(edit path, [berg.place]) + [berg.place]
        ahead.is_left_aground = berg.is_aground()
        towing_to = none
      } else {
        pull = pull_on(berg, target)
      }
    }

    berg.move(minute, pull)
    _ = berg.melt(minute)
    if is_gone(berg) { break }
    if minute % minutes_between_points == 0 { path.push(berg.place) }
    if checks.get(minute) is some(due) and blocks_lane(berg) { ahead.blocked_sailings.push(due) }
  }

  path.push(berg.place)
  if towing_to is none { ahead.drift = path } else { ahead.tow = path }
  ahead.ends_aground = berg.is_aground()
  ahead
}

// Returns the departure time of the first sailing still to be settled that the berg is in the way
// of.
pub fn Outlook.threat(self, season: Season) -> Int? {
  next = try season.next_due()
  @blocked_sailings.first_where(due => due >= next)
}

// What an outlook was made from. A berg gets a new `gives_way_at` whenever it splits or rolls.
data Basis { goal: Point?, gives_way_at: Int, period: Int }

// Keeps an outlook for each berg, since making them all for each frame would be slow.
pub type Lookout { outlooks: Map<Int, (Basis, Outlook)> = Map() }

pub fn Lookout.new(season: Season) -> Lookout {
  var lookout = Lookout {}
  lookout.refresh(season)
  lookout
}

pub fn Lookout.refresh(edit self, season: Season) {
  @outlooks.retain((id, _) => season.ice.find(id) is not none)
  for berg in season.ice.bergs {
    // Adding the id spreads the work over the minutes.
    period = (season.minute + berg.id) / minutes_between_refreshes
    basis = Basis {
      goal: season.fleet.orders.get(berg.id),
      gives_way_at: berg.gives_way_at,
      period,
    }

    if @outlooks.get(berg.id) is some(kept) and kept.0 == basis { continue }
    @outlooks[berg.id] = (basis, outlook(season, berg, basis.goal))
  }
}

pub fn Lookout.on(self, berg: Int) -> read Outlook? { (try @outlooks.get(berg)).1 }
