// The fjord from the side, lined up under the map. It shows why each berg goes the way it does.
import ../rules/berg { Berg }
import ../rules/currents { surface_layer }
import ../rules/ferry { blocks_lane, lane_east, lane_west }
import ../rules/fjord
import ../rules/point { Point }
import ./bergs { Reach, aground_color, reach_of }
import ./scene { danger_color }
import ./surface { Spot, Surface, on_map, scatter }

// The picture runs from this many meters above the water to this many below it.
const sky_height = 55.0
const lowest = 235.0

// Returns where to draw something that's this many meters under water.
fn at(surface: Surface, x: F64, depth: F64) -> Spot {
  Spot(x, (depth + sky_height) / (sky_height + lowest) * surface.breadth)
}

// The cut follows the current through the `focus` berg, or else down the middle of the fjord.
pub fn paint(surface: Surface, bergs: [Berg], focus: Berg?, now: F64) {
  paint_sky(surface)
  paint_water(surface, now)
  paint_lane(surface, bergs.any(blocks_lane))
  surface.faded(if focus is none { 1.0 } else { 0.22 }, () => {
    for berg in bergs.filter(berg => berg.is_aground()) { paint_perch(surface, berg) }
    for berg in bergs.sorted_by(berg => berg.place.y) { paint_berg(surface, berg) }
  })

  paint_bottom(surface, focus.map(berg => fjord.share_across(berg.place)) else 0.5)
  paint_glacier(surface)
  paint_legend(surface)
  if focus is some(berg) {
    paint_berg(surface, berg)
    color = if berg.is_aground() { aground_color } else { reach_of(berg.draft()).color }
    keel = at(surface, on_map(berg.place).x, F64(berg.draft()))
    surface.tag("{berg.draft()} m", surface.below(keel, 12.0 * surface.pixel), color)
  }
}

fn paint_sky(surface: Surface) {
  surface.wash(0.0, at(surface, 0.0, 0.0).y, "#16304a", "#4d7896")
  for range, color in ["#2f506b", "#223e55"] {
    peaks = List.filled_by(41, i => {
      height = (14.0 + 30.0 * scatter(i, range)) * (1.0 - (F64(i) / 42.0).powi(4))
      at(surface, 100.0 * F64(i), -height / F64(range + 1))
    })

    surface.fill(peaks + [at(surface, fjord.length, 0.0), at(surface, 0.0, 0.0)], color)
  }
}

fn paint_water(surface: Surface, now: F64) {
  boundary = at(surface, 0.0, F64(surface_layer)).y
  surface.wash(at(surface, 0.0, 0.0).y, boundary, "#2b96a3", "#227c92")
  surface.wash(boundary, surface.breadth, "#25417a", "#121b40")
  for i in 0..70 {
    is_deep = i >= 16
    (speed, color) = if is_deep { (-1.9, "#c3a6ff55") } else { (2.7, "#8ff0d8aa") }
    depth = if is_deep { 36.0 + 175.0 * scatter(i, 1) } else { 6.0 + 13.0 * scatter(i, 1) }
    tip = at(surface, (F64(i) * 1528.0 + now * speed).floor_mod(fjord.length), depth)
    back = -speed.sign() * surface.pixel
    barb = Spot(3.0 * back, 2.5 * surface.pixel)
    surface.line(
      [tip + barb, tip, tip + Spot(12.0 * back, 0.0), tip, tip + Spot(barb.x, -barb.y)],
      color,
    )
  }
}

fn paint_lane(surface: Surface, is_blocked: Bool) {
  corner = at(surface, F64(lane_west) / 100.0, 0.0)
  color = if is_blocked { "{danger_color}40" } else { "#d9fff018" }
  surface.box(corner.x, corner.y, F64(lane_east - lane_west) / 100.0, surface.breadth, color)
}

fn paint_bottom(surface: Surface, share: F64) {
  floor = List.filled_by(401, i => {
    x = 10.0 * F64(i)
    depth = fjord.depth_at(Point.from_meters(x, fjord.across(x, share)))
    at(surface, x, F64(depth))
  })

  surface.fill(floor + [at(surface, 4100.0, 300.0), at(surface, 0.0, 300.0)], "#3b3d42")
  surface.outline("#8f8672", width: 1.5)
}

// A grounded berg's own ledge is off to one side of the cut, so it's only hinted at.
fn paint_perch(surface: Surface, berg: Berg) {
  (x, top) = (on_map(berg.place).x, F64(berg.draft()))
  slope = [
    (-300.0, lowest),
    (-130.0, top + 22.0),
    (-70.0, top),
    (70.0, top),
    (140.0, top + 28.0),
    (300.0, lowest),
  ]
  surface.fill(slope.map(((offset, depth)) => at(surface, x + offset, depth)), "#3b3d4299")
}

fn paint_glacier(surface: Surface) {
  face = List.filled_by(16, i => at(surface, 402.0 - 22.0 * scatter(i, 3), -36.0 + 19.0 * F64(i)))
  outline = [at(surface, -30.0, -54.0)] + face + [at(surface, -30.0, 250.0)]
  surface.fill(outline, "#8fd3e8")
  surface.fill(outline.map(spot => spot - Spot(18.0, 0.0)), "#e9f4f8")
  for depth in [0, 50, 100, 150, 200] {
    surface.label("{depth} m", at(surface, 180.0, F64(depth)), "#39647d")
  }
}

fn paint_legend(surface: Surface) {
  x = fjord.length - 100.0 * surface.pixel
  surface.caption("Surface water flows out →", at(surface, x, -40.0), Reach.shallow.color)
  surface.caption("← Deep water creeps in", at(surface, x, 204.0), Reach.deep.color)
}

fn paint_berg(surface: Surface, berg: Berg) {
  (x, radius, draft) = (on_map(berg.place).x, berg.radius_in_meters(), F64(berg.draft()))

  // These are shares of its radius and of its draft.
  lean = scatter(berg.id, Int(berg.posture)) * 0.3
  keel = [
    (-0.8, 0.0),
    (-1.0, 0.2 + lean),
    (-0.75, 0.8),
    (-0.35, 1.0),
    (0.3, 1.0),
    (0.85, 0.85 - lean),
    (1.0, 0.25),
    (0.8, 0.0),
  ]
  shade = [(lean, 0.0), (0.45, 0.45), (0.3, 1.0), (0.85, 0.85 - lean), (1.0, 0.25), (0.8, 0.0)]
  crown = [
    (-0.8, 0.0),
    (-0.65, -0.13),
    (lean - 0.3, -0.21),
    (0.25, -0.14),
    (0.6, -0.16),
    (0.8, 0.0),
  ]
  for i, shares in [keel[..], shade[..], crown[..]] {
    corners = shares.map(((across, down)) => at(surface, x + across * radius, down * draft))
    surface.fill(corners, ["#a5dcee", "#7cbcdb", "#f8fdff"][i])
  }
}
