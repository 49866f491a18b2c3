// The shape of the fjord and its bottom. The glacier is in the west, and the sea in the east.
// Plain numbers here are in meters.
import ./point { Point, centimeters, meter }

pub const length = 4000.0
pub const breadth = 2000.0

// Ice that drifts past this x has gone to sea.
pub const mouth = 4000 * meter

// Meters of water, where 0 is dry land or the glacier.
pub type Depth = Int where 0 <= it <= 220

// The bottom falls away in flat ledges. So the bands on the map are the very depths that bergs
// ground on, and a berg that's put aground stays there until it has melted a good deal.
pub const ledges: List<Depth> = [5, 20, 40, 70, 110, 160, 220]

// `top` is the sounding at the middle, and the water is 100 m deeper at the radii.
pub data Shoal { name: Text, x: F64, y: F64, radius_x: F64, radius_y: F64, top: F64 }

pub const shoals: List<Shoal> = [
  Shoal { name: "Old Moraine", x: 1180.0, y: 1370.0, radius_x: 290.0, radius_y: 170.0, top: 22.0 },
  Shoal { name: "Seal Bank", x: 1700.0, y: 700.0, radius_x: 260.0, radius_y: 150.0, top: 8.0 },
  Shoal { name: "The Anvil", x: 2950.0, y: 1340.0, radius_x: 240.0, radius_y: 160.0, top: 28.0 },
  Shoal { name: "Cod Ledge", x: 3350.0, y: 640.0, radius_x: 300.0, radius_y: 170.0, top: 46.0 },
]

// Where each shore is, every 250 m from the west edge.
const survey_gap = 250.0

const north_survey: List<F64> = [
  560, 540, 470, 380, 320, 340, 410, 440, 420, 430, 420, 340, 270, 270, 300, 230, 150,
]

const south_survey: List<F64> = [
  1440, 1460, 1530, 1650, 1720, 1690, 1600, 1570, 1600, 1620, 1610, 1630, 1720, 1770, 1720, 1780,
  1860,
]

pub fn north_shore(x: F64) -> F64 { curve_through(north_survey, x) }
pub fn south_shore(x: F64) -> F64 { curve_through(south_survey, x) }

// Returns the y that's this share of the way from the north shore to the south.
pub fn across(x: F64, share: F64) -> F64 { north_shore(x) * (1.0 - share) + south_shore(x) * share }

// Returns how far across a place is, from 0 at the north shore to 1 at the south.
pub fn share_across(place: Point) -> F64 {
  (x, y) = place.in_meters()
  north = north_shore(x)
  ((y - north) / (south_shore(x) - north)).clamp(0.0, 1.0)
}

// A Catmull-Rom spline through the surveyed points.
fn curve_through(survey: [F64], x: F64) -> F64 {
  along = x.clamp(0.0, length) / survey_gap
  last = survey.size - 1
  at = along.to_int_clamped(0, last - 1)
  t = along - F64(at)
  (a, b, c, d) = (survey[max(at - 1, 0)], survey[at], survey[at + 1], survey[min(at + 2, last)])
  b + 0.5 * t * (c - a + t * (2.0 * a - 5.0 * b + 4.0 * c - d + t * (3.0 * (b - c) + d - a)))
}

// Returns the x of the glacier's face, which bulges in the middle.
pub fn glacier_face(y: F64) -> F64 { 380.0 - ((y - 1000.0) / 50.0).powi(2) }

// A smooth measure of depth, in centimeters, which is negative ashore. The ledges are cut from it,
// and it says which way is downhill.
pub fn sounding(place: Point) -> Int {
  (x, y) = place.in_meters()
  offshore = min(y - north_shore(x), south_shore(x) - y)
  if offshore <= 0.0 { return centimeters(offshore * 0.3) }

  var depth = offshore * (0.3 + offshore * 0.0008)
  for shoal in shoals {
    spread = ((x - shoal.x) / shoal.radius_x).powi(2) + ((y - shoal.y) / shoal.radius_y).powi(2)
    depth = min(depth, shoal.top + 100.0 * spread)
  }

  roughness = 0.12 * (x / 130.0 + y / 210.0).sin() + 0.06 * (x / 53.0 - y / 71.0).sin()
  centimeters(depth * (1.0 + roughness))
}

pub fn depth_at(place: Point) -> Depth {
  (x, y) = place.in_meters()
  if x < glacier_face(y) { 0 } else { ledge_for(sounding(place)) }
}

fn ledge_for(sounded: Int) -> Depth {
  if sounded <= 0 { return 0 }
  ledges.last_where(ledge => ledge * meter <= sounded) else ledges[0]
}

pub fn is_water(place: Point) -> Bool { depth_at(place) > 0 }

// Returns a nearby place where a boat has room to float.
pub fn off_the_rocks(place: Point) -> Point {
  (x, y) = place.in_meters()
  clear_y = y.clamp(north_shore(x) + 20.0, south_shore(x) - 20.0)
  Point.from_meters(max(x, glacier_face(clear_y) + 20.0), clear_y)
}
