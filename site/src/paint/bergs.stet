// Icebergs from above.
import math { pi, tau }
import ../rules/berg { Berg }
import ../rules/point { Point }
import ./surface { Spot, Surface, on_map, polar, scatter }

// How deep a berg reaches, in the three kinds that a player needs to tell apart. `color` is for
// dark water, and `ink` for the chart's paper.
pub table Reach | label: Str            | color: Literal | ink: Literal {
  shallow       | "Shallow, under 50 m" | "#8ff0d8"      | "#0c8f86"
  middling      | "50 to 75 m"          | "#c4d3e0"      | "#7c8894"
  deep          | "Deep, over 75 m"     | "#c3a6ff"      | "#6a3fd0"
}

pub table reach_of(draft: Int) -> Reach {
  0..=49  => :shallow
  50..=75 => :middling
  else    => :deep
}

pub const aground_color = "#f3dfa8"

// `center` is where it has got to between one minute and the next.
pub fn paint(surface: Surface, berg: Berg, center: Spot) {
  radius = berg.radius_in_meters()

  // It turns as it travels, so a grounded one is still.
  turn = (center.x + center.y) * (scatter(berg.id, 0) - 0.5) / 160.0
  corners = shape(berg, turn)
  surface.fill(corners.map(corner => center + corner * radius), "#8fe6f2aa")

  above_water = corners.map(corner => center + corner * (radius * 0.8))
  shadow = Spot(1.0, 1.0) * (2.0 + F64(berg.draft()) * 0.09)
  surface.fill(above_water.map(corner => corner + shadow), "#06203355")
  surface.fill(above_water, "#e4f2f8")
  paint_facets(surface, berg, center, above_water)
  if berg.is_cracking() {
    jag = (above_water[2] - center) * 0.3
    surface.line(
      [above_water[0], center + jag, center - jag, above_water[5]],
      "#14507a",
      width: 1.6,
    )
  }
}

// Returns its corners, which are within a circle of radius 1. It gets a new shape when it rolls.
fn shape(berg: Berg, turn: F64) -> List<Spot> {
  seed = berg.id * 3 + Int(berg.posture)
  count = 9 + seed % 3
  List.filled_by(count, i => {
    angle = turn + tau * (F64(i) + 0.7 * scatter(seed, i)) / F64(count)
    polar(angle, 1.0 - 0.3 * scatter(seed, i + 20).powi(2))
  })
}

// A flat berg has a broad top and a tall one has a peak. The light is from the northwest.
fn paint_facets(surface: Surface, berg: Berg, center: Spot, corners: [Spot]) {
  top_share = match berg.posture {
    :flat => 0.76
    :tilted => 0.36
    :upright => 0.0
  }

  peak = center + (corners[0] - center) * 0.25
  top = corners.map(corner => peak + (corner - peak) * top_share)
  for i, corner in corners {
    next = (i + 1) % corners.size
    facing = corner + corners[next] - center * 2.0
    light = (facing.y.atan2(facing.x) + 0.75 * pi).cos() + 0.5 * scatter(berg.id, i) - 0.25
    surface.fill([corner, corners[next], top[next], top[i]], "hsl(201 62% {85.0 + 13.0 * light}%)")
  }

  surface.fill(top, "#f8fdff")
}

// Draws a chevron for each meter a minute that it drifts. A grounded berg gets a dotted ring.
pub fn paint_marks(surface: Surface, berg: Berg, center: Spot, velocity: Point) {
  edge = berg.radius_in_meters() + 3.0 * surface.pixel
  if berg.is_aground() {
    return surface.ring(center, edge, aground_color, width: 1.8, dash: 0.5)
  }

  color = reach_of(berg.draft()).color
  drift = on_map(velocity)
  surface.placed(center, drift.y.atan2(drift.x), () => {
    for i in 0..drift.x.hypot(drift.y).ceil().to_int_clamped(0, 3) {
      tip = Spot(edge + (5.0 + 5.0 * F64(i)) * surface.pixel, 0.0)
      chevron = [Spot(-3.5, -4.0), Spot(0.0, 0.0), Spot(-3.5, 4.0)]
      surface.line(chevron.map(spot => tip + spot * surface.pixel), color, width: 1.8)
    }
  })
}
