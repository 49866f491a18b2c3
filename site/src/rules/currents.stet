// Meltwater runs out to sea on top, and salt water creeps inland underneath it.
import math { pi, tau }
import ./fjord
import ./point { Point }

// How many meters thick the outflowing layer is.
pub const surface_layer = 25

const minutes_in_tide = 745.0

// How many meters a berg reaches below the surface.
pub type Draft = Int where 1 <= it <= 1000

// The currents under one place.
pub data Column { surface: Point, deep: Point }

// Returns the current in the meter of water that begins at this depth.
pub fn Column.current_at(self, depth: Int) -> Point {
  // The claims about drift use this too, so they wouldn't notice a slip in it.
  claim result == if depth < 25 { @surface } else { @deep }

  if depth < surface_layer { @surface } else { @deep }
}

// A berg drifts with the average of the currents in every meter from the surface to its keel.
pub fn Column.drift(self, draft: Draft) -> Point {
  claim result.x == range_list(0, draft).sum(depth => @current_at(depth).x) / draft
  claim result.y == range_list(0, draft).sum(depth => @current_at(depth).y) / draft

  // Water that a berg doesn't reach never moves it, and no berg outruns the water.
  claim if draft <= surface_layer { result == @surface }
  claim min(@surface.x, @deep.x) <= result.x <= max(@surface.x, @deep.x)

  proof layers_add_up(self, draft)
  upper = min(draft, surface_layer)
  lower = draft - upper
  Point {
    x: (@surface.x * upper + @deep.x * lower) / draft,
    y: (@surface.y * upper + @deep.y * lower) / draft,
  }
}

proof fn layers_add_up(column: Column, reach: Int) {
  require 0 <= reach <= 1000

  spec upper = min(reach, surface_layer)
  claim range_list(0, reach).sum(depth => column.current_at(depth).x)
    == column.surface.x * upper + column.deep.x * (reach - upper)
  claim range_list(0, reach).sum(depth => column.current_at(depth).y)
    == column.surface.y * upper + column.deep.y * (reach - upper)

  if reach > 0 { layers_add_up(column, reach - 1) }
}

pub fn column_at(place: Point, minute: Int) -> Column {
  // The tide and the shores change how fast the layers flow, but never turn them round.
  claim result.surface.x > 0 and result.deep.x < 0

  (x, _) = place.in_meters()
  north = fjord.north_shore(x)
  width = fjord.south_shore(x) - north
  share = fjord.share_across(place)
  openness = (share * pi).sin()

  // Water is quickest in the narrows and away from the banks.
  pace = 1200.0 / width * (0.55 + 0.45 * openness)
  ebb = 50.0 * (F64(minute) * tau / minutes_in_tide).sin()

  // The deep current dies away as it wells up at the glacier.
  inflow = ((x - 400.0) / 700.0).clamp(0.0, 1.0)

  // Both layers follow the bends of the fjord, and meander where there's room.
  bend = (fjord.across(x + 10.0, share) - (north + width * share)) / 10.0
  meander = 0.3 * openness * (x / 330.0 + F64(minute) / 900.0).sin()
  Column {
    surface: flow(speed(pace * (270.0 + ebb)), bend + meander),
    deep: flow(-speed(pace * inflow * (190.0 - ebb)), bend - 0.3 * meander),
  }
}

fn speed(exact: F64) -> Int { exact.to_int_clamped(1, 1000) }

fn flow(seaward: Int, slope: F64) -> Point {
  Point { x: seaward, y: (F64(seaward) * slope).round().to_int_clamped(-1000, 1000) }
}
