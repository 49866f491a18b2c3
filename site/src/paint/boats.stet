// The tugs and the ferry from above. They're drawn larger than life, with their bows along x.
import math { pi }
import ../rules/ferry { Ferry, crossing_minutes }
import ../rules/tug { Name }
import ./scenery { lane_middle, off_shore }
import ./surface { Spot, Surface, on_map }

pub table color_of(name: Name) -> Literal {
  :puffin => "#ff7a45"
  :walrus => "#b5e04a"
}

fn hull(length: F64, beam: F64) -> List<Spot> {
  side = [
    (0.5, 0.0), (0.42, 0.26), (0.28, 0.44), (0.1, 0.5), (-0.38, 0.5), (-0.47, 0.4), (-0.5, 0.2),
  ]
  starboard = side.map(((x, y)) => Spot(x * length, y * beam))
  starboard + starboard.reversed().map(spot => Spot(spot.x, -spot.y))
}

fn paint_wake(surface: Surface, stern: F64, length: F64) {
  for i in 1..=4 {
    (back, spread) = (stern - length * F64(i) / 4.0, 9.0 + length * F64(i) / 34.0)
    surface.fill(
      [
        Spot(stern, -9.0),
        Spot(back, -spread),
        Spot(back + 12.0, 0.0),
        Spot(back, spread),
        Spot(stern, 9.0),
      ],
      "#ffffff1c",
    )
  }
}

// A berth is a ring of its tug's color, at the end of a jetty.
pub fn paint_berth(surface: Surface, name: Name) {
  (center, radius) = (on_map(name.berth()), 58.0)
  jetty = [center + Spot(0.0, radius), off_shore(:south, center.x, -10.0)]
  surface.line(jetty, "#d8c8a4", width: 13.0 / surface.pixel)
  surface.disc(center, radius, "#14202a66")
  surface.outline(color_of(name), width: 2.0)
}

// `speed` is in meters a minute.
pub fn paint_tug(surface: Surface, name: Name, center: Spot, heading: Spot, speed: F64) {
  surface.placed(center, heading.y.atan2(heading.x), () => {
    if speed > 0.0 { paint_wake(surface, -34.0, 30.0 + speed * 6.0) }
    surface.fill(hull(88.0, 44.0), "#14202a")
    surface.fill(hull(76.0, 34.0), color_of(name))
    surface.box(-2.0, -10.0, 22.0, 20.0, "#fffaf0")
    surface.box(14.0, -8.0, 5.0, 16.0, "#25506b")
    surface.disc(Spot(-10.0, 0.0), 6.0, "#14202a")
  })
}

// `now` is the minute, with the part of it that has passed.
pub fn paint_ferry(surface: Surface, ferry: Ferry, now: F64) {
  berth = off_shore(ferry.quay(), lane_middle, 72.0)
  other_berth = off_shore(ferry.quay().opposite(), lane_middle, 72.0)
  left = ferry.under_way_since(now.to_int_clamped())
  elapsed = left.map(minute => (now - F64(minute)) / F64(crossing_minutes)) else 1.0
  crossed = (1.0 - (elapsed * pi).cos()) / 2.0
  heading = if berth.y > other_berth.y { pi / 2.0 } else { -pi / 2.0 }

  // It has a bow at each end, so it never has to turn round.
  surface.placed(other_berth + (berth - other_berth) * crossed, heading, () => {
    if left is not none { paint_wake(surface, -56.0, 220.0 * (elapsed * pi).sin()) }
    keel = [Spot(-42.0, 0.0), Spot(42.0, 0.0)]
    surface.line(keel, "#14202a", width: 56.0 / surface.pixel)
    surface.line(keel, "#fffaf0", width: 47.0 / surface.pixel)
    surface.box(-56.0, -13.0, 112.0, 26.0, "#4d6572")
    for i, color in ["#e5b33f", "#f1ebdc", "#7fc4ea", "#ff9a7a"] {
      surface.box([-50.0, -36.0, 24.0, 36.0][i], F64(i % 2) * 11.0 - 10.0, 14.0, 9.0, color)
    }

    surface.box(-17.0, -23.0, 34.0, 46.0, "#fffaf0")
    surface.box(-10.0, -15.0, 20.0, 30.0, "#d8382b")
  })
}
