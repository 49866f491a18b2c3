// One season's play. Everything in it follows from its level, its seed and the orders given.
import random { Rng }
import ./berg { Berg }
import ./calendar { day, hour }
import ./ferry { Ferry, Sailing, are_to_blame, is_clear, patience, sailings_a_day, timetable }
import ./fleet { Fleet, only_hurries, ropes_nothing }
import ./fuel { gets_its_ration }
import ./ice {
  Change, Ice, Sighting, becomes, has_number, is_followed, keeps_numbers, pull_in, sheds,
}
import ./logbook { Logbook, keeps_tracks, tracks_stay_kept }
import ./point { Point }
import ./supply { Level, Supply }
import ./tug { MinuteReport, Name, News }

pub const first_minute = 2 * hour

pub type Season {
  pub readonly level: Level,
  pub readonly seed: Int,
  pub readonly minute: Int = first_minute,
  pub readonly ice: Ice,
  pub readonly fleet: Fleet,
  pub readonly ferry: Ferry = Ferry(),
  pub readonly logbook: Logbook,
  supply: Supply,
  rng: Rng,
}
  claim first_minute <= @minute < @level.days * day

  // No sailing is left waiting for over an hour, so a season ends with all of them settled.
  claim @ferry.log.size <= @level.days * sailings_a_day
    and @minute < timetable(@ferry.log.size) + patience

  // No sailing is ever canceled over a clear lane.
  claim every sailing in @ferry.log {
    if sailing.outcome is :canceled(blamed) { not is_clear(blamed) }
  }

  // No order outlives its berg.
  claim every id, _ in @fleet.orders { has_number(@ice.bergs, id) }

  // The chart is drawn from the logbook, so that has to have every sailing.
  claim @logbook.sailings() == @ferry.log

// Each berg that's numbered from `first_new` on, and is aground, is logged as grounding.
spec fn has_new_groundings(logbook: Logbook, minute: Int, bergs: [Berg], first_new: Int) -> Bool {
  every berg in bergs {
    if berg.id >= first_new and berg.is_aground() {
      logbook.saw(minute, Sighting { berg, change: :grounded })
    }
  }
}

// The depot has had its level's ration for each day that has begun.
pub spec fn Season.has_its_rations(self) -> Bool {
  @fleet.depot.level == @level and @fleet.depot.rations == @minute / 1440 + 1
}

pub fn Season.new(level: Level, seed: Int) -> Season {
  claim result.has_its_rations()
  claim every berg in result.ice.bergs { result.logbook.has_fix(result.minute, berg) }
  claim has_new_groundings(result.logbook, result.minute, result.ice.bergs, 1)

  var ice = Ice(), logbook = Logbook(), supply = Supply(level, seed, first_minute)
  for berg in supply.open_season(edit ice) { logbook.follow(first_minute, berg, false) }
  note_new_groundings(edit logbook, first_minute, ice.bergs, 1)
  Season { level, seed, ice, fleet: Fleet(level), logbook, supply, rng: random.stream(seed, 1) }
}

// It ends at 23:59 on its last day.
pub fn Season.is_over(self) -> Bool {
  claim result == (@minute + 1 == @level.days * day)
  claim if result { @ferry.log.size == @sailings_in_all() }

  @minute >= @level.days * day - 1
}

pub fn Season.sailings_in_all(self) -> Int { @level.days * sailings_a_day }

// Returns none once the season's last sailing has been settled.
pub fn Season.next_due(self) -> Int? {
  if @ferry.log.size < @sailings_in_all() { @ferry.next_due() } else { none }
}

// An order changes only the fleet, and doesn't put a rope on anything. Once the season is over, it
// changes nothing.
spec fn only_directs_tugs(before: Season, after: Season) -> Bool {
  identical(after, Season { ..before, fleet: after.fleet })
    and ropes_nothing(before.fleet, after.fleet)
    and after.fleet.depot == before.fleet.depot
    and (not before.is_over() or identical(after, before))
}

// An order for a berg that has gone is ignored.
pub fn Season.order_tow(edit self, berg: Int, goal: Point) {
  claim only_directs_tugs(old self, self)
  claim if has_number(@ice.bergs, berg) and not @is_over() { @fleet.orders.get(berg) == goal }

  if @ice.find(berg) is not none and not @is_over() { @fleet.order(berg, goal, @ice) }
}

pub fn Season.cast_off(edit self, berg: Int) {
  claim only_directs_tugs(old self, self)
  claim @is_over() or not @fleet.orders.has(berg)

  if not @is_over() { @fleet.cast_off(berg, @ice) }
}

pub fn Season.can_refuel(self, tug: Name) -> Bool { @fleet.can_refuel(tug) and not @is_over() }

pub fn Season.refuel(edit self, tug: Name) {
  claim only_directs_tugs(old self, self)
  claim identical(@fleet.orders, old @fleet.orders)

  if @can_refuel(tug) { @fleet.refuel(tug, @ice) }
}

pub fn Season.can_hurry(self, tug: Name) -> Bool { @fleet.can_hurry(tug) and not @is_over() }

pub fn Season.hurry(edit self, tug: Name) {
  claim only_directs_tugs(old self, self)
  claim identical(@fleet.orders, old @fleet.orders)
  claim @is_over() or only_hurries(old @fleet, @fleet, tug)

  if @can_hurry(tug) { @fleet.hurry(tug) }
}

// Each berg has moved once, by the currents and the pull of its own rope. It's still there, unless
// the logbook says that it has melted or gone to sea.
spec fn moves_each_berg(before: Season, after: Season, minute: Int) -> Bool {
  opaque

  every berg in before.ice.bergs {
    pull = before.fleet.pull_for(berg, minute)
    if has_number(after.ice.bergs, berg.id) {
      any moved in after.ice.bergs { moved.id == berg.id and becomes(berg, moved, minute, pull) }
    } else {
      any last: Sighting {
        after.logbook.saw(minute, last)
          and last.is_last()
          and last.berg.id == berg.id
          and becomes(berg, last.berg, minute, pull)
      }
    }
  }
}

// Each new berg is a piece of an old one, unless the logbook says that it has just arrived.
spec fn explains_each_new_berg(before: Season, after: Season, minute: Int) -> Bool {
  opaque

  every berg in after.ice.bergs {
    berg.id < before.ice.next_id
      or (any parent in before.ice.bergs {
        sheds(parent, berg, minute, before.fleet.pull_for(parent, minute))
      })
      or after.logbook.saw(minute, Sighting { berg, change: :calved })
      or after.logbook.saw(minute, Sighting { berg, change: :strayed_in })
  }
}

// What's aground never slips away while no tug is alongside it.
spec fn leaves_grounded_bergs(before: Season, after: Season) -> Bool {
  opaque

  every berg in before.ice.bergs {
    if berg.is_aground()
        and not before.fleet.tugs.any(tug => tug.berg == berg.id and tug.is_alongside()) {
      every later in after.ice.bergs { later.id != berg.id or later.place == berg.place }
    }
  }
}

proof fn grounded_bergs_stay(before: Season, after: Season, minute: Int) {
  require moves_each_berg(before, after, minute)
  claim leaves_grounded_bergs(before, after)

  prove every berg in before.ice.bergs {
    every later in after.ice.bergs {
      later.id != berg.id or berg.goes_to(later.place, minute, before.fleet.pull_for(berg, minute))
    }
  }
}

// The next sailing leaves if it's due and the lane is clear, and is canceled if its hour is up.
// Otherwise it waits. It goes by all the ice, where that lies at the end of the minute.
spec fn runs_the_ferry(before: Ferry, after: Ferry, minute: Int, bergs: [Berg]) -> Bool {
  due = timetable(before.log.size)
  if minute >= due and is_clear(bergs) {
    added_sailing(before, after)?.outcome == :sailed(minute)
  } else if minute == due + 60 {
    added_sailing(before, after)?.outcome is some(:canceled(blamed)) and are_to_blame(blamed, bergs)
  } else {
    after.log == before.log
  }
}

spec fn added_sailing(before: Ferry, after: Ferry) -> Sailing? {
  last = try after.log.last()
  if after.log == before.log + [last] { last } else { none }
}

pub fn Season.pass_minute(edit self) {
  // The ferry never sets out while it's still on its way across.
  claim if (old @ferry).under_way_since(@minute) is not none { @ferry.log == old @ferry.log }

  claim keeps_numbers(old @ice, @ice)
  claim if old @is_over() {
    identical(self, old self)
  } else {
    @minute == old @minute + 1
      and runs_the_ferry(old @ferry, @ferry, @minute, @ice.bergs)
      and moves_each_berg(old self, self, @minute)
      and explains_each_new_berg(old self, self, @minute)
  }

  claim leaves_grounded_bergs(old self, self)
  claim if (old self).has_its_rations() { @has_its_rations() }
  claim keeps_tracks(old @logbook.tracks, @logbook.tracks)
  claim old @is_over() or every berg in @ice.bergs { @logbook.has_fix(@minute, berg) }
  claim has_new_groundings(@logbook, @minute, @ice.bergs, old @ice.next_id)

  if @is_over() { return }
  @run_all_but_the_ferry(@minute + 1)
  @minute += 1
  if @ferry.pass_minute(@minute, @ice.bergs) is some(sailing) {
    @logbook.note(@minute, :sailing(sailing))
  }

  proof grounded_bergs_stay(old self, self, @minute)
}

// The tugs take fuel and move, the ice moves and more arrives, and all of that is logged.
fn Season.run_all_but_the_ferry(edit self, minute: Int) {
  claim gets_its_ration(old @fleet.depot, @fleet.depot, minute)
  claim keeps_numbers(old @ice, @ice)
  claim moves_each_berg(old self, self, minute) and explains_each_new_berg(old self, self, minute)
  claim keeps_tracks(old @logbook.tracks, @logbook.tracks)
  claim every berg in @ice.bergs { @logbook.has_fix(minute, berg) }
  claim has_new_groundings(@logbook, minute, @ice.bergs, old @ice.next_id)

  first_new = @ice.next_id
  MinuteReport { pulls, news } = @fleet.pass_minute(minute, @ice)
  note_news(edit @logbook, minute, news)
  var seen = @ice.pass_minute(minute, pulls, edit @rng)
  seen.append(@supply.pass_minute(minute, edit @ice))
  prove every berg in old @ice.bergs {
    is_followed(berg, @ice.bergs, seen, minute, pull_in(pulls, berg))
  }

  extend_tracks(edit @logbook, minute, seen, @ice, pulls)
  note_sightings(edit @logbook, minute, seen, @fleet)
  note_new_groundings(edit @logbook, minute, @ice.bergs, first_new)
  cast_off_lost_tows(edit @fleet, seen, @ice)
}

fn note_news(edit logbook: Logbook, minute: Int, news: [News]) {
  claim logbook.sailings() == old logbook.sailings()
  claim identical(logbook.tracks, old logbook.tracks)

  for item in news { logbook.note(minute, :fuel(item)) }
}

// `fleet` still has the orders that these sightings will end.
fn note_sightings(edit logbook: Logbook, minute: Int, seen: [Sighting], fleet: Fleet) {
  claim every sighting in seen { logbook.saw(minute, sighting) }
  claim logbook.sailings() == old logbook.sailings()
  claim identical(logbook.tracks, old logbook.tracks)

  for sighting in seen {
    logbook.note(minute, :sighting(sighting))
    if ends_tow(sighting.change) and fleet.orders.has(sighting.berg.id) {
      logbook.note(minute, :tow_lost(sighting.berg.id))
    }
  }
}

// A berg that's aground when it first appears is never seen to stop, so it's logged here.
fn note_new_groundings(edit logbook: Logbook, minute: Int, bergs: [Berg], first_new: Int) {
  claim has_new_groundings(logbook, minute, bergs, first_new)
  claim every sighting: Sighting {
    if (old logbook).saw(minute, sighting) { logbook.saw(minute, sighting) }
  }

  claim logbook.sailings() == old logbook.sailings()
  claim identical(logbook.tracks, old logbook.tracks)

  for berg in bergs {
    if berg.id >= first_new and berg.is_aground() {
      logbook.note(minute, :sighting(Sighting { berg, change: :grounded }))
    }
  }
}

// The sightings give the last place of each berg that has gone, which is no longer in `ice`.
fn extend_tracks(
  edit logbook: Logbook,
  minute: Int,
  seen: [Sighting],
  ice: Ice,
  pulls: Map<Int, Point>,
) {
  claim logbook.entries == old logbook.entries
  claim keeps_tracks(old logbook.tracks, logbook.tracks)
  claim every berg in ice.bergs { logbook.has_fix(minute, berg) }

  for sighting in seen {
    invariant keeps_tracks(old logbook.tracks, logbook.tracks)

    spec tracks = logbook.tracks
    logbook.follow(minute, sighting.berg, pulls.has(sighting.berg.id))

    // Each fix keeps the tracks, and this joins those steps up.
    proof tracks_stay_kept(old logbook.tracks, tracks, logbook.tracks)
  }

  for berg in ice.bergs { logbook.follow(minute, berg, pulls.has(berg.id)) }
}

fn cast_off_lost_tows(edit fleet: Fleet, seen: [Sighting], ice: Ice) {
  claim every id, _ in fleet.orders { (old fleet.orders).has(id) }
  claim fleet.depot == old fleet.depot
  claim every sighting in seen {
    not (sighting.is_last() and fleet.orders.has(sighting.berg.id))
  }

  for done, sighting in seen {
    invariant every i in 0..done {
      not (seen[i].is_last() and fleet.orders.has(seen[i].berg.id))
    }

    if ends_tow(sighting.change) { fleet.cast_off(sighting.berg.id, ice) }
  }
}

// A berg that splits or rolls throws off its rope, and needs a fresh look.
table ends_tow(change: Change) -> Bool {
  :rolled(_) or :split(_) or :melted or :went_to_sea => true
  :calved or :strayed_in or :grounded or :refloated  => false
}
