// The parts of the map that never move, in layers like cut paper.
import ../rules/ferry { Quay, lane_east, lane_west }
import ../rules/fjord
import ../rules/point { Point }
import ./contours { Field }
import ./surface { Spot, Surface, scatter }

// One for each of the fjord's ledges, from the shallowest.
pub const water_colors: List<Text> = [
  "#6fb9b9", "#4fa3ad", "#398b9f", "#2a738d", "#1f5c79", "#174865", "#113852",
]

const hill_colors: List<Text> = ["#55694f", "#5f7058", "#6c7666", "#7d8079", "#95989a", "#c3ccd2"]
const roof_colors: List<Text> = ["#c8452f", "#e5b33f", "#f1ebdc", "#b23a2b", "#3f7ea6"]

pub const lane_middle = F64(lane_west + lane_east) / 200.0

// For each ledge, the loops round all the water that's at least that deep.
pub type Ledges = List<List<List<Spot>>>

pub fn ledge_outlines() -> Ledges {
  soundings = Field(spot => F64(fjord.sounding(Point.from_meters(spot.x, spot.y))) / 100.0)
  fjord.ledges.map(
    ledge => soundings.loops(if ledge == fjord.ledges[0] { 0.0 } else { F64(ledge) })
  )
}

pub fn paint(surface: Surface, ledges: Ledges) {
  surface.box(0.0, 0.0, fjord.length, fjord.breadth, "#8d8f78")
  paint_hills(surface)
  for i, loops in ledges {
    surface.fill_loops(loops, water_colors[i])
    surface.outline(if i == 0 { "#e3f4ee" } else { "#ffffff14" }, width: 1.2)
  }

  paint_glacier(surface)
  for quay in Quay.all { paint_port(surface, quay) }
}

fn height_at(spot: Spot) -> F64 {
  inland = max(fjord.north_shore(spot.x) - spot.y, spot.y - fjord.south_shore(spot.x))
  ridges = (spot.x / 120.0 + 1.4 * (spot.y / 170.0).sin()).sin() * 0.22
    + (spot.x / 47.0 - spot.y / 90.0).sin() * 0.08
    + (spot.x / 310.0 + spot.y / 140.0).sin() * 0.16
  valley = 0.72 * (-((spot.x - lane_middle) / 330.0).powi(2)).exp()
  inland * (1.0 + ridges) * (1.0 - valley)
}

fn paint_hills(surface: Surface) {
  heights = Field(height_at)
  surface.with_shadow(() => {
    for i, color in hill_colors {
      surface.fill_loops(heights.loops(14.0 + 68.0 * F64(i)), color)
    }
  })
}

pub fn glacier_outline() -> List<Spot> {
  face = List.filled_by(49, i => {
    y = 520.0 + 20.0 * F64(i)
    Spot(fjord.glacier_face(y) + 8.0 - 22.0 * scatter(i, 1), y)
  })

  [Spot(-20.0, 400.0), Spot(130.0, 470.0)] + face + [Spot(130.0, 1525.0), Spot(-20.0, 1590.0)]
}

fn paint_glacier(surface: Surface) {
  outline = glacier_outline()
  surface.with_shadow(() => surface.fill(outline, "#8fd3e8"))
  surface.fill(outline.map(spot => spot - Spot(16.0, 0.0)), "#e9f4f8")
  for crevasse in 0..90 {
    (back, top) =
      (35.0 + 340.0 * scatter(crevasse, 2).powi(2), 550.0 + 790.0 * scatter(crevasse, 3))
    crack = List.filled_by(5, i => {
      y = top + 26.0 * F64(i)
      Spot(fjord.glacier_face(y) - back - 10.0 * scatter(crevasse, i + 4), y)
    })

    surface.line(crack, "#7dbbd677", width: 0.6 + 1.2 * scatter(crevasse, 9))
  }
}

// Returns the spot that's this far out to sea from a quay's shore, at this x.
pub fn off_shore(quay: Quay, x: F64, distance: F64) -> Spot {
  match quay {
    :north => Spot(x, fjord.north_shore(x) + distance)
    :south => Spot(x, fjord.south_shore(x) - distance)
  }
}

// Returns the two sides of the ferry's lane, each from shore to shore.
pub fn lane_edges() -> List<List<Spot>> {
  [lane_west, lane_east].map(x => Quay.all.map(quay => off_shore(quay, F64(x) / 100.0, 0.0)))
}

pub fn houses(quay: Quay) -> List<Spot> {
  (streets, plots) = if quay == :south { (4, 7) } else { (2, 4) }
  var found = List<Spot>()
  for street in 0..streets {
    for plot in street - plots..=plots - street {
      if plot == 0 or scatter(plot, street) < 0.2 { continue }
      x = lane_middle + 44.0 * F64(plot) + 12.0 * scatter(street, plot)
      found.push(off_shore(quay, x, -42.0 - 44.0 * F64(street) - 12.0 * scatter(plot, street + 9)))
    }
  }

  found
}

fn paint_port(surface: Surface, quay: Quay) {
  road = [off_shore(quay, lane_middle, -10.0), off_shore(quay, lane_middle, -190.0)]
  surface.line(road, "#a5a08a", width: 16.0 / surface.pixel)
  surface.with_shadow(() => {
    for x in [lane_middle - 38.0, lane_middle + 38.0] {
      pier = [off_shore(quay, x, -10.0), off_shore(quay, x, 90.0)]
      surface.line(pier, "#d8c8a4", width: 13.0 / surface.pixel)
    }

    for i, house in houses(quay) {
      surface.placed(house, scatter(i, 5) * 0.6 - 0.3, () => {
        surface.box(-15.0, -11.0, 30.0, 22.0, roof_colors[i % roof_colors.size])
        surface.box(-15.0, 0.0, 30.0, 11.0, "#00000026")
      })
    }

    name_at = off_shore(quay, lane_middle, if quay == :south { -270.0 } else { -240.0 })
    surface.label(quay.label, name_at, "#fff8e8", font: "bold 16px Georgia, serif")
  })
}
