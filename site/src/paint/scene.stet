// Everything on the map that moves. `now` is the season's minute, with the part of it that has
// passed, so that things glide from one minute to the next.
import ../rules/berg { Berg }
import ../rules/ferry { blocks_lane }
import ../rules/fjord
import ../rules/forecast { Lookout }
import ../rules/point { Point }
import ../rules/season { Season }
import ../rules/tug { Name, Tug, pull_on }
import ./atmosphere
import ./bergs
import ./boats
import ./scenery
import ./surface { Spot, Surface, on_map, place_font, polar }

pub const danger_color = "#ff6b5e"
pub const warning_color = "#ffc247"

pub fn paint(surface: Surface, season: Season, lookout: Lookout, now: F64) {
  atmosphere.paint_night(surface, now)
  atmosphere.paint_currents(surface, now)
  paint_shoal_names(surface)
  paint_lane(surface, season.ice.bergs.any(blocks_lane))
  for name in Name.all { boats.paint_berth(surface, name) }
  centers = season.ice.bergs.map(berg => center_of(berg, season, now))
  for i, berg in season.ice.bergs { bergs.paint(surface, berg, centers[i]) }
  for tug in season.fleet.tugs { paint_tug(surface, tug, season, now) }
  boats.paint_ferry(surface, season.ferry, now)
  atmosphere.paint_splashes(surface, season.logbook.entries, now)
  for i, berg in season.ice.bergs {
    if not is_roped(berg, season) {
      bergs.paint_marks(surface, berg, centers[i], berg.velocity(season.minute))
    }

    if alarm_color(berg, lookout.threat(season, berg)) is some(color) {
      surface.ring(centers[i], berg.radius_in_meters() + 2.0 * surface.pixel, color, width: 2.0)
    }
  }
}

// A roped berg gets no marks or draft, which would cover its tug.
pub fn is_roped(berg: Berg, season: Season) -> Bool {
  season.fleet.tug_on(berg.id)?.is_alongside() else false
}

pub fn center_of(berg: Berg, season: Season, now: F64) -> Spot {
  var step = berg.velocity(season.minute)
  if season.fleet.tug_on(berg.id)?.duty() == :towing
      and season.fleet.orders.get(berg.id) is some(goal) {
    step = step.plus(pull_on(berg, goal))
  }

  on_map(berg.place) + on_map(step) * (now - F64(season.minute))
}

// They never move, but on the scenery they would be dimmed by the dusk.
fn paint_shoal_names(surface: Surface) {
  for shoal in fjord.shoals {
    surface.caption(shoal.name, Spot(shoal.x, shoal.y), "#fff8e8", font: place_font)
  }
}

fn paint_lane(surface: Surface, is_blocked: Bool) {
  color = if is_blocked { danger_color } else { "#d9fff0" }
  edges = scenery.lane_edges()
  surface.fill(edges[0] + edges[1].reversed(), if is_blocked { "{color}40" } else { "{color}1a" })
  for edge in edges { surface.line(edge, "{color}bb", width: 1.5, dash: 7.0) }
}

fn step_of(tug: Tug) -> Spot {
  on_map(if tug.duty() is :standing_by | :laid_up { Point {} } else { tug.last_step })
}

pub fn center_of_tug(tug: Tug, season: Season, now: F64) -> Spot {
  on_map(tug.place) + step_of(tug) * (now - F64(season.minute))
}

fn paint_tug(surface: Surface, tug: Tug, season: Season, now: F64) {
  (step, center) = (step_of(tug), center_of_tug(tug, season, now))
  if tug.is_alongside() and tug.berg is some(id) and season.ice.find(id) is some(berg) {
    rope = rope_round(center_of(berg, season, now), berg.radius_in_meters(), center)
    surface.line(rope, boats.color_of(tug.name), width: 1.6)
  }

  boats.paint_tug(surface, tug.name, center, on_map(tug.last_step), step.x.hypot(step.y))
}

// The rope leaves the tug, goes round the back of the berg and returns.
fn rope_round(berg: Spot, radius: F64, tug: Spot) -> List<Spot> {
  back = (berg.y - tug.y).atan2(berg.x - tug.x)
  [tug] + List.filled_by(13, i => berg + polar(back + F64(i - 6) / 3.0, radius * 0.88)) + [tug]
}

// Returns the color of the ring and the tag of a berg that's in the lane, or will block a sailing.
pub fn alarm_color(berg: Berg, threat: Int?) -> Text? {
  if blocks_lane(berg) { return danger_color }
  if threat is none { none } else { warning_color }
}
