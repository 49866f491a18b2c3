// One iceberg: its shape, and how it moves, melts, splits and rolls.
import ./currents { Draft, column_at }
import ./fjord { depth_at, is_water, sounding }
import ./point { Point, meter }

// Ice is counted in whole units of a thousand tonnes.
pub type Units = Int where it >= 1

// How a berg lies in the water. The columns are percentages of the side of a cube of its ice.
pub table Posture | draft_percent: Int | radius_percent: Int {
  flat            | 30                 | 96
  tilted          | 70                 | 68
  upright         | 120                | 54
}

// It splits or rolls over once it has melted down to `gives_way_at` units.
pub data Berg { key id: Int, ice: Units, posture: Posture, place: Point, gives_way_at: Int = 0 }

pub type Side = Int where 10 <= it <= 800

// Returns the most ice whose cube has a side that rounds to this many meters.
fn most_ice_for(side: Side) -> Int {
  half_meters = 2 * side + 1
  half_meters * half_meters * half_meters / 8000
}

// The side of a cube of this much ice, to the nearest meter.
pub fn Berg.side(self) -> Side {
  claim result == 10 or most_ice_for(result - 1) < @ice
  claim result == 800 or @ice <= most_ice_for(result)

  // Nothing can be proved of a cube root, so it's only a guess, which whole numbers then settle.
  var side: Side = (F64(@ice).cbrt() * 10.0).round().to_int_clamped(10, 800)
  while side > 10 and @ice <= most_ice_for(side - 1) { side -= 1 }
  while side < 800 and @ice > most_ice_for(side) { side += 1 }
  side
}

pub fn Berg.draft(self) -> Draft { @side() * @posture.draft_percent / 100 }

proof fn less_ice_draws_less(small: Berg, large: Berg) {
  require small.ice <= large.ice
  require small.posture == large.posture or small.posture == :flat
  claim small.draft() <= large.draft()

  if small.side() > large.side() { longer_sides_hold_more(large.side(), small.side() - 1) }
}

proof fn longer_sides_hold_more(short: Side, long: Side) {
  require short <= long
  claim most_ice_for(short) <= most_ice_for(long)
}

// In centimeters, like a place.
pub fn Berg.radius(self) -> Int { @side() * meter * @posture.radius_percent / 100 }

pub fn Berg.radius_in_meters(self) -> F64 { F64(@radius()) / F64(meter) }

pub fn Berg.is_aground(self) -> Bool { depth_at(@place) < @draft() }

// Returns how far the currents carry it in this minute.
pub fn Berg.velocity(self, minute: Int) -> Point {
  if @is_aground() { Point {} } else { column_at(@place, minute).drift(@draft()) }
}

// The rule for a minute's move, which only claims use. Afloat, a berg goes by the currents over its
// own draft, and any pull. Aground, it goes by the pull alone, and only downhill.
fn Berg.destination(self, minute: Int, pull: Point) -> Point {
  if depth_at(@place) >= @draft() {
    carried = @place.plus(column_at(@place, minute).drift(@draft())).plus(pull)
    if is_water(carried) { carried } else { @place }
  } else {
    hauled = @place.plus(pull)
    if is_water(hauled) and sounding(hauled) > sounding(@place) { hauled } else { @place }
  }
}

// It's false if the sums overflow, so that a claim can ask it of any berg.
pub spec fn Berg.goes_to(self, place: Point, minute: Int, pull: Point) -> Bool {
  opaque

  @destination(minute, pull) returns _ and place == @destination(minute, pull)
}

// Moves it on by a minute. `pull` is what a tug adds, and is zero without one.
pub fn Berg.move(edit self, minute: Int, pull: Point) {
  spec start = old @place
  spec carried = start.plus(column_at(start, minute).drift(old @draft())).plus(pull)
  spec floats = depth_at(start) >= old @draft()

  claim self == Berg { ..old self, place: @place }
  claim (old self).goes_to(@place, minute, pull)
  claim if floats {
    @place == if is_water(carried) { carried } else { start }
  }

  claim if not floats and pull == Point {} { @place == start }

  // A tug can haul a grounded berg only downhill, and nothing puts a berg on dry land.
  claim if not floats and @place != start { sounding(@place) > sounding(start) }
  claim if is_water(start) { is_water(@place) }

  // An aim makes thousands of moves for each frame, so this sounds the bottom as little as it can.
  draft = @draft()
  if depth_at(@place) >= draft {
    next = @place.plus(column_at(@place, minute).drift(draft)).plus(pull)
    if is_water(next) { @place = next }
  } else if pull != Point {} {
    next = @place.plus(pull)
    if is_water(next) and sounding(next) > sounding(@place) { @place = next }
  }
}

// Melting goes by surface area.
fn Berg.hourly_melt(self) -> Int { max(1, @side() * @side() / 800) }

// Returns the units that melt in this minute. Each berg has its own minute of the hour, so that
// they don't all give way together.
pub fn Berg.melt(edit self, minute: Int) -> Int {
  claim result >= 0 and @ice + result == old @ice
  claim self == Berg { ..old self, ice: @ice }
  claim @draft() <= old @draft() by { less_ice_draws_less(self, old self) }

  if (minute + @id * 17) % 60 != 0 { return 0 }
  lost = min(@hourly_melt(), @ice - 1)
  @ice -= lost
  lost
}

// Whether it will give way within about three hours.
pub fn Berg.is_cracking(self) -> Bool { @ice - 3 * @hourly_melt() <= @gives_way_at }

// Breaks off about `percent` of it, and returns that piece, which lies alongside if there's room.
pub fn Berg.split(edit self, percent: Int, piece_id: Int, toward: Point) -> Berg {
  require @ice >= 2 and 0 <= percent <= 50
  claim @ice + result.ice == old @ice
  claim 1 <= result.ice <= @ice
  claim if is_water(old @place) { is_water(@place) and is_water(result.place) }
  claim self == Berg { ..old self, ice: @ice } and result.id == piece_id

  // Neither keel is driven further into the bottom.
  claim @draft() <= old @draft() by { less_ice_draws_less(self, old self) }
  claim result.draft() <= old @draft() by { less_ice_draws_less(result, old self) }
  claim result.place == @place or result.draft() <= depth_at(result.place)

  share = max(1, @ice * percent / 100)
  beside = @place.plus(@place.step_toward(toward, @radius() * 3 / 2))
  @ice -= share

  var piece = Berg { id: piece_id, ice: share, posture: :flat, place: @place }
  if depth_at(beside) >= piece.draft() { piece.place = beside }
  piece
}

// Returns false if the water is too shallow for it to turn that way up.
pub fn Berg.roll(edit self, posture: Posture) -> Bool {
  claim self == if result { Berg { ..old self, posture } } else { old self }
  claim result == (Berg { ..old self, posture }.draft() <= max(old @draft(), depth_at(@place)))

  // Rolling never drives a keel further into the bottom.
  claim @draft() <= max(old @draft(), depth_at(@place))

  rolled = Berg { ..self, posture }
  if rolled.draft() > @draft() and rolled.is_aground() { return false }
  @posture = posture
  true
}
