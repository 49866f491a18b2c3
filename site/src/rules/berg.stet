// One iceberg: its shape, and how it moves.
import ./currents { Draft, column_at }
import ./fjord { depth_at, is_water, sounding }
import ./point { Point, meter }

// Ice is counted in whole units of a thousand tonnes.
pub type Units = Int where it >= 1

// How a berg lies in the water. The columns are percentages of the side of a cube of its ice.
pub table Posture | draft_percent: Int | radius_percent: Int {
  flat            | 30                 | 96
  tilted          | 70                 | 68
  upright         | 120                | 54
}

pub data Berg { key id: Int, ice: Units, posture: Posture, place: Point }

// The side of a cube of this much ice, in meters.
pub fn Berg.side(self) -> Int { (F64(@ice).cbrt() * 10.0).round().to_int_clamped(10, 800) }

pub fn Berg.draft(self) -> Draft { @side() * @posture.draft_percent / 100 }

// In centimeters, like a place.
pub fn Berg.radius(self) -> Int { @side() * meter * @posture.radius_percent / 100 }

pub fn Berg.is_aground(self) -> Bool { depth_at(@place) < @draft() }

// Returns how far the currents carry it in this minute.
pub fn Berg.velocity(self, minute: Int) -> Point {
  if @is_aground() { Point {} } else { column_at(@place, minute).drift(@draft()) }
}

// Moves it on by a minute. `pull` is what a tug adds, and is zero without one.
pub fn Berg.move(edit self, minute: Int, pull: Point) {
  spec start = old @place
  spec carried = start.plus(column_at(start, minute).drift(old @draft())).plus(pull)
  spec floats = depth_at(start) >= old @draft()

  claim self == Berg { ..old self, place: @place }
  claim if floats {
    @place == if is_water(carried) { carried } else { start }
  }

  claim if not floats and pull == Point {} { @place == start }

  // A tug can haul a grounded berg only downhill, and nothing puts a berg on dry land.
  claim if not floats and @place != start { sounding(@place) > sounding(start) }
  claim if is_water(start) { is_water(@place) }

  next = @place.plus(@velocity(minute)).plus(pull)
  is_held = @is_aground() and sounding(next) <= sounding(@place)
  if is_water(next) and not is_held { @place = next }
}
