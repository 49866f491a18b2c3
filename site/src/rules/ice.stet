// All the bergs in the fjord, with an account of where every unit of ice has gone.
import random { Rng }
import ./berg { Berg, Posture, Units }
import ./fjord
import ./point { Point, meter }

// Anything smaller is slush, which counts as melted.
const smallest_berg = 25
const smallest_to_split = 200

pub type Change =
  | calved
  | strayed_in
  | grounded
  | refloated
  | rolled(old_draft: Int)
  | split(piece: Berg)
  | melted
  | went_to_sea

// `berg` is as it was just after the change.
pub data Sighting { berg: Berg, change: Change }

pub type Ice {
  pub readonly bergs: List<Berg> = [],
  pub readonly received: Int = 0,
  pub readonly melted: Int = 0,
  pub readonly gone_to_sea: Int = 0,
  pub readonly next_id: Int = 1,
}
  // No unit of ice is ever made or lost.
  claim @received == @bergs.sum(berg => berg.ice) + @melted + @gone_to_sea

  // No two bergs share a number, and `next_id` is one that no berg has.
  claim @bergs.all_distinct(berg => berg.id)
  claim @next_id >= 1 and every berg in @bergs { 1 <= berg.id < @next_id }

pub fn Ice.new() -> Ice { Ice {} }

pub fn Ice.find(self, id: Int) -> Berg? {
  claim every berg in @bergs {
    if berg.id == id { result == berg }
  }

  claim if result is some(berg) { berg.id == id and @bergs.has(berg) }

  @bergs.first_where(berg => berg.id == id)
}

pub fn Ice.in_fjord(self) -> Int { @bergs.sum(berg => berg.ice) }

// Returns a fjord with just these bergs, which will never split or roll. It's for forecasts.
pub fn Ice.unbreakable(self, ids: [Int]) -> Ice {
  bergs = @bergs.filter(berg => ids.has(berg.id)).map(berg => Berg { ..berg, gives_way_at: 0 })
  Ice { bergs, received: bergs.sum(berg => berg.ice), next_id: @next_id }
}

pub fn Ice.add(edit self, ice: Units, posture: Posture, place: Point, edit rng: Rng) -> Berg {
  claim @received == old @received + ice
  claim @bergs == old @bergs + [result]
  claim result.id == old @next_id and @next_id == result.id + 1

  berg = Berg { id: @next_id, ice, posture, place, gives_way_at: weak_point(ice, edit rng) }
  @next_id += 1
  @received += ice
  @bergs.push(berg)
  berg
}

fn weak_point(ice: Units, edit rng: Rng) -> Int { ice * rng.between(66, 86) / 100 }

pub spec fn has_number(bergs: [Berg], id: Int) -> Bool {
  any berg in bergs { berg.id == id }
}

// A berg has the number of one that was there before, or else one that has never been used.
pub spec fn keeps_numbers(before: Ice, after: Ice) -> Bool {
  after.next_id >= before.next_id and every berg in after.bergs {
    berg.id >= before.next_id or has_number(before.bergs, berg.id)
  }
}

// Whether a minute can make `after` of `before`. It has moved just once, and if it has come to
// reach deeper, it has the water for that.
pub spec fn becomes(before: Berg, after: Berg, minute: Int, pull: Point) -> Bool {
  opaque

  before.goes_to(after.place, minute, pull)
    and after.draft() <= max(before.draft(), fjord.depth_at(after.place))
}

// Whether a minute can break `piece` off `parent`. It reaches no deeper, and either floats or lies
// where its parent does.
pub spec fn sheds(parent: Berg, piece: Berg, minute: Int, pull: Point) -> Bool {
  opaque

  piece.draft() <= parent.draft()
    and (piece.draft() <= fjord.depth_at(piece.place) or parent.goes_to(piece.place, minute, pull))
}

// Whether this is the last of a berg, and gives the true reason.
pub spec fn Sighting.is_last(self) -> Bool {
  (@change == :melted and @berg.ice < 25)
    or (@change == :went_to_sea and @berg.place.x > fjord.mouth)
}

pub spec fn pull_in(pulls: Map<Int, Point>, berg: Berg) -> Point {
  pulls.get(berg.id) else Point {}
}

// Whether what became of a berg is among these, or else was seen to go.
pub spec fn is_followed(
  berg: Berg,
  bergs: [Berg],
  seen: [Sighting],
  minute: Int,
  pull: Point,
) -> Bool {
  opaque

  if has_number(bergs, berg.id) {
    any after in bergs { after.id == berg.id and becomes(berg, after, minute, pull) }
  } else {
    any last in seen {
      last.is_last() and last.berg.id == berg.id and becomes(berg, last.berg, minute, pull)
    }
  }
}

pub spec fn are_followed(
  start: [Berg],
  bergs: [Berg],
  seen: [Sighting],
  minute: Int,
  pulls: Map<Int, Point>,
) -> Bool {
  opaque

  every berg in start { is_followed(berg, bergs, seen, minute, pull_in(pulls, berg)) }
}

spec fn adds_only_pieces(before: Ice, after: Ice, minute: Int, pulls: Map<Int, Point>) -> Bool {
  every piece in after.bergs {
    piece.id < before.next_id
      or any parent in before.bergs { sheds(parent, piece, minute, pull_in(pulls, parent)) }
  }
}

// Passes a minute in which nothing splits or rolls, and returns the bergs that have gone. It's for
// forecasts, which have no time to look for anything else.
pub fn Ice.drift(edit self, minute: Int, pulls: Map<Int, Point>) -> List<Berg> {
  var gone = List<Berg>()
  for at in reverse 0..@bergs.size {
    @move_and_melt(at, minute, pulls.get(@bergs[at].id) else Point {})
    if @remove_if_gone(at) is some(last_seen) { gone.push(last_seen.berg) }
  }

  gone
}

// `pulls` has what the tugs add to each towed berg's drift, by its id.
pub fn Ice.pass_minute(
  edit self,
  minute: Int,
  pulls: Map<Int, Point>,
  edit rng: Rng,
) -> List<Sighting> {
  // Splitting can't hide new ice by counting it as received, or by taking back what has gone.
  claim @received == old @received and @in_fjord() <= old @in_fjord()
  claim keeps_numbers(old self, self)

  // Each berg moves once, by its own pull, and any other berg is a piece of one of those.
  claim are_followed(old @bergs, @bergs, result, minute, pulls)
  claim adds_only_pieces(old self, self, minute, pulls)

  var seen = List<Sighting>()

  // Going backward, a berg that's removed or added doesn't disturb the rest of the loop.
  for at in reverse 0..@bergs.size {
    invariant @melted + @gone_to_sea >= old @melted + old @gone_to_sea
    invariant at <= @bergs.size and @bergs[..at] == (old @bergs)[..at]
    invariant keeps_numbers(old self, self)

    // The bergs from `at` on have had their turn, and no later turn disturbs them.
    invariant are_followed((old @bergs)[at..], @bergs, seen, minute, pulls)

    spec (earlier, seen_earlier) = (@bergs, seen)
    @take_turn(at, minute, pulls.get(@bergs[at].id) else Point {}, edit seen, edit rng)
    proof one_more_is_followed(old @bergs, at, earlier, @bergs, seen_earlier, seen, minute, pulls)
  }

  seen
}

proof fn one_more_is_followed(
  start: [Berg],
  at: Int,
  bergs: [Berg],
  later_bergs: [Berg],
  seen: [Sighting],
  later_seen: [Sighting],
  minute: Int,
  pulls: Map<Int, Point>,
) {
  require 0 <= at < start.size and start.all_distinct(berg => berg.id)
  require are_followed(start[at + 1..], bergs, seen, minute, pulls)
  require is_followed(start[at], later_bergs, later_seen, minute, pull_in(pulls, start[at]))
  require every other in bergs { other.id == start[at].id or later_bergs.has(other) }
  require every later in later_bergs {
    bergs.has(later) or later.id == start[at].id or not has_number(start, later.id)
  }

  require every sighting in seen { later_seen.has(sighting) }
  claim are_followed(start[at..], later_bergs, later_seen, minute, pulls)
}

// One berg's part of the minute.
fn Ice.take_turn(
  edit self,
  at: Size,
  minute: Int,
  pull: Point,
  edit seen: List<Sighting>,
  edit rng: Rng,
) {
  spec before = (old @bergs)[at]

  claim @received == old @received and @melted + @gone_to_sea >= old @melted + old @gone_to_sea
  claim @next_id >= old @next_id
  claim at <= @bergs.size and @bergs[..at] == (old @bergs)[..at]
  claim every other in old @bergs { other.id == before.id or @bergs.has(other) }
  claim every sighting in old seen { seen.has(sighting) }
  claim is_followed(before, @bergs, seen, minute, pull)
  claim every berg in @bergs {
    (old @bergs).has(berg)
      or berg.id == before.id
      or (berg.id == old @next_id and sheds(before, berg, minute, pull))
  }

  was_aground = @bergs[at].is_aground()
  @move_and_melt(at, minute, pull)
  if @remove_if_gone(at) is some(last_seen) {
    seen.push(last_seen)
    return
  }

  if @give_way(at, edit rng) is some(change) { seen.push(Sighting { berg: @bergs[at], change }) }

  prove becomes(before, @bergs[at], minute, pull)
  if @bergs[at].is_aground() != was_aground {
    seen.push(Sighting {
      berg: @bergs[at],
      change: if was_aground { :refloated } else { :grounded },
    })
  }
}

fn Ice.move_and_melt(edit self, at: Size, minute: Int, pull: Point) {
  spec before = (old @bergs)[at]

  claim @bergs == (old @bergs).with_item_at(at, @bergs[at])
  claim @bergs[at].id == before.id and before.goes_to(@bergs[at].place, minute, pull)
  claim @bergs[at].draft() <= before.draft()
  claim @melted >= old @melted

  @bergs[at].move(minute, pull)
  @melted += @bergs[at].melt(minute)
}

pub fn is_gone(berg: Berg) -> Bool { berg.ice < smallest_berg or berg.place.x > fjord.mouth }

fn Ice.remove_if_gone(edit self, at: Size) -> Sighting? {
  claim @next_id == old @next_id
    and @received == old @received
    and @melted + @gone_to_sea >= old @melted + old @gone_to_sea
  claim if result is some(last) {
    last.is_last() and last.berg == (old @bergs)[at] and @bergs == (old @bergs).without(at)
  } else {
    @bergs == old @bergs
  }

  if not is_gone(@bergs[at]) { return none }
  berg = @bergs.remove(at)
  is_slush = berg.ice < smallest_berg
  if is_slush { @melted += berg.ice } else { @gone_to_sea += berg.ice }
  Sighting { berg, change: if is_slush { :melted } else { :went_to_sea } }
}

// `after` floats, or else it lies just where `before` did, and reaches no deeper.
spec fn spares_keel(before: Berg, after: Berg) -> Bool {
  after.draft() <= fjord.depth_at(after.place)
    or (after.place == before.place and after.draft() <= before.draft())
}

spec fn stays_put(before: Berg, after: Berg) -> Bool {
  after.id == before.id and after.place == before.place and spares_keel(before, after)
}

// Splits or rolls a berg that has melted far enough.
fn Ice.give_way(edit self, at: Size, edit rng: Rng) -> Change? {
  spec before = (old @bergs)[at]

  claim @in_fjord() == old @in_fjord()
  claim stays_put(before, @bergs[at])
  claim if result is some(:split(piece)) {
    @bergs == (old @bergs).with_item_at(at, @bergs[at]) + [piece]
      and spares_keel(before, piece)
      and piece.draft() <= before.draft()
      and piece.id == old @next_id
      and @next_id == piece.id + 1
  } else {
    @bergs == (old @bergs).with_item_at(at, @bergs[at]) and @next_id == old @next_id
  }

  if @bergs[at].ice > @bergs[at].gives_way_at { return none }
  var berg = @bergs[at], change: Change? = none
  old_draft = berg.draft()
  can_split = berg.ice >= smallest_to_split
  if (not can_split or rng.chance(0.5)) and berg.roll(other_posture(berg.posture, edit rng)) {
    change = :rolled(old_draft)
  } else if can_split {
    var piece = berg.split(rng.between(25, 50), @next_id, somewhere_near(berg.place, edit rng))
    piece.gives_way_at = weak_point(piece.ice, edit rng)
    @next_id += 1
    @bergs.push(piece)
    change = :split(piece)
  }

  berg.gives_way_at = weak_point(berg.ice, edit rng)
  @bergs[at] = berg
  change
}

fn other_posture(posture: Posture, edit rng: Rng) -> Posture {
  Posture.all[(Int(posture) + rng.between(1, 2)) % 3]
}

fn somewhere_near(place: Point, edit rng: Rng) -> Point {
  reach = 1000 * meter
  place.plus(Point { x: rng.between(-reach, reach), y: rng.between(-reach, reach) })
}
