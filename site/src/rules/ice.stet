// All the bergs in the fjord, with an account of where every unit of ice has gone.
import random { Rng }
import ./berg { Berg, Posture, Units }
import ./fjord
import ./point { Point, meter }

// Anything smaller is slush, which counts as melted.
const smallest_berg = 25
const smallest_to_split = 200

pub type Change =
  | calved
  | strayed_in
  | grounded
  | refloated
  | rolled(old_draft: Int)
  | split(piece: Berg)
  | melted
  | went_to_sea

// `berg` is as it was just after the change.
pub data Sighting { berg: Berg, change: Change }

pub type Ice {
  pub readonly bergs: List<Berg> = [],
  pub readonly received: Int = 0,
  pub readonly melted: Int = 0,
  pub readonly gone_to_sea: Int = 0,
  pub readonly next_id: Int = 1,
}
  // No unit of ice is ever made or lost.
  claim @received == @bergs.sum(berg => berg.ice) + @melted + @gone_to_sea

  // No two bergs share a number, and `next_id` is one that no berg has.
  claim @bergs.all_distinct(berg => berg.id)
  claim @next_id >= 1 and every berg in @bergs { 1 <= berg.id < @next_id }

pub fn Ice.new() -> Ice { Ice {} }

pub fn Ice.find(self, id: Int) -> Berg? {
  claim every berg in @bergs {
    if berg.id == id { result == berg }
  }

  claim if result is some(berg) { berg.id == id and @bergs.has(berg) }

  @bergs.first_where(berg => berg.id == id)
}

pub fn Ice.in_fjord(self) -> Int { @bergs.sum(berg => berg.ice) }

pub fn Ice.add(edit self, ice: Units, posture: Posture, place: Point, edit rng: Rng) -> Berg {
  claim @received == old @received + ice
  claim @bergs == old @bergs + [result]
  claim result.id == old @next_id and @next_id == result.id + 1

  berg = Berg { id: @next_id, ice, posture, place, gives_way_at: weak_point(ice, edit rng) }
  @next_id += 1
  @received += ice
  @bergs.push(berg)
  berg
}

fn weak_point(ice: Units, edit rng: Rng) -> Int { ice * rng.between(66, 86) / 100 }

// A berg has the number of one that was there before, or else one that has never been used.
pub spec fn keeps_numbers(before: Ice, after: Ice) -> Bool {
  after.next_id >= before.next_id and every berg in after.bergs {
    berg.id >= before.next_id or any earlier in before.bergs { earlier.id == berg.id }
  }
}

// `pulls` has what the tugs add to each towed berg's drift, by its id.
pub fn Ice.pass_minute(
  edit self,
  minute: Int,
  pulls: Map<Int, Point>,
  edit rng: Rng,
) -> List<Sighting> {
  // Splitting can't hide new ice by counting it as received, or by taking back what has gone.
  claim @received == old @received and @in_fjord() <= old @in_fjord()
  claim keeps_numbers(old self, self)

  var seen = List<Sighting>()

  // Going backward, a berg that's removed or added doesn't disturb the rest of the loop.
  for at in reverse 0..@bergs.size {
    invariant @melted + @gone_to_sea >= old @melted + old @gone_to_sea
    invariant keeps_numbers(old self, self)

    was_aground = @bergs[at].is_aground()
    @move_and_melt(at, minute, pulls.get(@bergs[at].id) else Point {})
    if @remove_if_gone(at) is some(last_seen) {
      seen.push(last_seen)
      continue
    }

    if @give_way(at, edit rng) is some(change) { seen.push(Sighting { berg: @bergs[at], change }) }
    if @bergs[at].is_aground() != was_aground {
      seen.push(Sighting {
        berg: @bergs[at],
        change: if was_aground { :refloated } else { :grounded },
      })
    }
  }

  seen
}

fn Ice.move_and_melt(edit self, at: Size, minute: Int, pull: Point) {
  @bergs[at].move(minute, pull)
  @melted += @bergs[at].melt(minute)
}

pub fn is_gone(berg: Berg) -> Bool { berg.ice < smallest_berg or berg.place.x > fjord.mouth }

fn Ice.remove_if_gone(edit self, at: Size) -> Sighting? {
  if not is_gone(@bergs[at]) { return none }
  berg = @bergs.remove(at)
  is_slush = berg.ice < smallest_berg
  if is_slush { @melted += berg.ice } else { @gone_to_sea += berg.ice }
  Sighting { berg, change: if is_slush { :melted } else { :went_to_sea } }
}

// `after` floats, or else it lies just where `before` did, and reaches no deeper.
pub spec fn spares_keel(before: Berg, after: Berg) -> Bool {
  after.draft() <= fjord.depth_at(after.place)
    or (after.place == before.place and after.draft() <= before.draft())
}

spec fn stays_put(before: Berg, after: Berg) -> Bool {
  after.id == before.id and after.place == before.place and spares_keel(before, after)
}

// Splits or rolls a berg that has melted far enough.
fn Ice.give_way(edit self, at: Size, edit rng: Rng) -> Change? {
  spec before = (old @bergs)[at]

  claim @in_fjord() == old @in_fjord()
  claim stays_put(before, @bergs[at])
  claim if result is some(:split(piece)) {
    @bergs == (old @bergs).with_item_at(at, @bergs[at]) + [piece]
      and spares_keel(before, piece)
      and piece.id == old @next_id
      and @next_id == piece.id + 1
  } else {
    @bergs == (old @bergs).with_item_at(at, @bergs[at]) and @next_id == old @next_id
  }

  if @bergs[at].ice > @bergs[at].gives_way_at { return none }
  var berg = @bergs[at], change: Change? = none
  old_draft = berg.draft()
  can_split = berg.ice >= smallest_to_split
  if (not can_split or rng.chance(0.5)) and berg.roll(other_posture(berg.posture, edit rng)) {
    change = :rolled(old_draft)
  } else if can_split {
    var piece = berg.split(rng.between(25, 50), @next_id, somewhere_near(berg.place, edit rng))
    piece.gives_way_at = weak_point(piece.ice, edit rng)
    @next_id += 1
    @bergs.push(piece)
    change = :split(piece)
  }

  berg.gives_way_at = weak_point(berg.ice, edit rng)
  @bergs[at] = berg
  change
}

fn other_posture(posture: Posture, edit rng: Rng) -> Posture {
  Posture.all[(Int(posture) + rng.between(1, 2)) % 3]
}

fn somewhere_near(place: Point, edit rng: Rng) -> Point {
  reach = 1000 * meter
  place.plus(Point { x: rng.between(-reach, reach), y: rng.between(-reach, reach) })
}
