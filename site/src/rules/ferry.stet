// The ferry, its lane and its timetable.
import ./berg { Berg }
import ./calendar { day, hour }
import ./point { meter }

// The lane runs straight across the fjord, between these two values of x.
pub const lane_west = 2190 * meter
pub const lane_east = 2410 * meter

pub const sailings_a_day = 4

// How many minutes the ferry waits for the lane to clear before a sailing is canceled.
pub const patience = 60
pub const crossing_minutes = 50

pub table Quay | label: Str {
  south        | "Isvik"
  north        | "Nordnes"
}

pub fn Quay.opposite(self) -> Quay {
  if self == :south { :north } else { :south }
}

pub type Outcome = sailed(minute: Int) | canceled(blockers: List<Berg>)

pub data Sailing { due: Int, from: Quay, outcome: Outcome }

pub table Verdict | label: Str {
  on_time         | "On time"
  late            | "Late"
  canceled        | "Canceled"
}

pub fn Sailing.verdict(self) -> Verdict {
  match @outcome {
    :sailed(minute) => if minute == @due { :on_time } else { :late }
    :canceled(_) => :canceled
  }
}

pub fn Sailing.blockers(self) -> List<Berg> {
  if @outcome is :canceled(bergs) { bergs } else { [] }
}

// Returns when the season's sailing with this index is due: at 06:00, 11:00, 16:00 or 21:00.
pub fn timetable(index: Size) -> Int {
  claim result == index / 4 * 1440 + [360, 660, 960, 1260][index % 4]

  index / sailings_a_day * day + (6 + 5 * (index % sailings_a_day)) * hour
}

pub fn blocks_lane(berg: Berg) -> Bool {
  nearest = berg.place.x.clamp(lane_west, lane_east)
  (berg.place.x - nearest).abs() <= berg.radius()
}

// The whole of every berg is to one side of the lane, whether it's adrift, aground or in tow.
pub spec fn is_clear(bergs: [Berg]) -> Bool {
  every berg in bergs {
    berg.place.x + berg.radius() < lane_west or berg.place.x - berg.radius() > lane_east
  }
}

// `blamed` has just those of the bergs that reach into the lane.
pub spec fn are_to_blame(blamed: [Berg], bergs: [Berg]) -> Bool {
  (every berg in blamed { bergs.has(berg) and not is_clear([berg]) })
    and every berg in bergs { is_clear([berg]) or blamed.has(berg) }
}

// The log is all that there is to a ferry, so it can't be under way unless the log says it sailed.
pub type Ferry { pub readonly log: List<Sailing> = [] }
  // No sailing is skipped or logged twice, and none leaves early or after its time has run out.
  claim every i in 0..@log.size { @log[i].due == timetable(i) }
  claim every sailing in @log {
    if sailing.outcome is :sailed(minute) { sailing.due <= minute <= sailing.due + patience }
  }

pub fn Ferry.new() -> Ferry { Ferry {} }

pub fn Ferry.next_due(self) -> Int { timetable(@log.size) }

// Returns where its next sailing leaves from.
pub fn Ferry.quay(self) -> Quay {
  last = @log.last() else return :south
  if last.outcome is :sailed(_) { last.from.opposite() } else { last.from }
}

// Returns when it left, if it's still on its way across.
pub fn Ferry.under_way_since(self, minute: Int) -> Int? {
  :sailed(left) = (try @log.last()).outcome else return none
  if minute < left + crossing_minutes { left } else { none }
}

pub fn Ferry.count(self, verdict: Verdict) -> Int { @log.count(it => it.verdict() == verdict) }

// Returns the sailing that left or was canceled in this minute, if there was one.
pub fn Ferry.pass_minute(edit self, minute: Int, bergs: [Berg]) -> Sailing? {
  spec next = old @next_due()
  spec may_sail = next <= minute <= next + patience and is_clear(bergs)

  claim @log == if result is some(sailing) { old @log + [sailing] } else { old @log }
  claim (result is some(sailing) and sailing.outcome is :sailed(_)) == may_sail
  claim if may_sail {
    result is some(sailing) and sailing.outcome == :sailed(minute)
  }

  claim (result is some(sailing) and sailing.outcome is :canceled(_))
    == (not may_sail and minute >= next + patience)

  claim if result is some(sailing) and sailing.outcome is :canceled(blamed) {
    are_to_blame(blamed, bergs)
  }

  due = @next_due()
  if minute < due { return none }
  blockers = bergs.filter(blocks_lane)
  outcome: Outcome = if blockers.is_empty() and minute <= due + patience {
    :sailed(minute)
  } else if minute >= due + patience {
    :canceled(blockers)
  } else {
    return none
  }

  entry = Sailing { due, from: @quay(), outcome }
  @log.push(entry)
  entry
}
