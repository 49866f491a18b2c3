// What the map shows of the future: tows that are ordered or being aimed, and the drift after them.
import ../rules/berg { Berg }
import ../rules/calendar { time_of_day }
import ../rules/ferry { patience }
import ../rules/fjord
import ../rules/forecast { Cost, Lookout, Outlook, sailing_held_by }
import ../rules/point { Point }
import ../rules/season { Season }
import ../wording
import ./bergs { aground_color, reach_of }
import ./boats
import ./scene { warning_color }
import ./scenery { Ledges }
import ./surface { Surface, on_map }

pub const burn_color = "#dce8f0"
pub const shortage_color = "#ff9f8f"

// Shades all the water that's too shallow for this berg.
pub fn paint_shallows(surface: Surface, ledges: Ledges, berg: Berg) {
  deep_enough = fjord.ledges.find_where(ledge => ledge >= berg.draft())
  surface.fill_loops(ledges[0] + (deep_enough.map(at => ledges[at]) else []), "#f0cf7d59")
  surface.outline("{aground_color}aa")
  surface.erase(scenery.glacier_outline())
}

pub fn paint_orders(surface: Surface, season: Season, lookout: Lookout) {
  for id, _ in season.fleet.orders {
    berg = season.ice.find(id) else continue
    tug = season.fleet.tug_on(id)
    color = tug.map(it => boats.color_of(it.name)) else "#c4d3e0"
    paint_tow(surface, berg, lookout.on(id) else continue, color)
    if tug is some(it) and it.duty() == :fetching {
      surface.line([on_map(it.place), on_map(berg.place)], "{color}99", width: 1.5, dash: 0.5)
    }
  }
}

fn paint_tow(surface: Surface, berg: Berg, outlook: Outlook, color: Str) {
  end = outlook.tow.last() else return
  surface.line(outlook.tow.map(on_map), color, width: 2.0, dash: 6.0)
  surface.disc(on_map(end), berg.radius_in_meters(), "{color}33")
  surface.outline(color, width: 1.5)
}

pub fn paint_drift(surface: Surface, berg: Berg, outlook: Outlook) {
  end = outlook.drift.last() else return
  color = reach_of(berg.draft()).color
  surface.line(outlook.drift.map(on_map), color, width: 2.5, dash: 0.5)
  surface.disc(
    on_map(end),
    4.0 * surface.pixel,
    if outlook.ends_aground { aground_color } else { color },
  )
}

pub fn paint_choice(surface: Surface, berg: Berg) {
  edge = berg.radius_in_meters() + 6.0 * surface.pixel
  surface.ring(on_map(berg.place), edge, "#ffffff", width: 2.0, dash: 9.0)
}

// Shows where the tow would end.
pub fn paint_aim(surface: Surface, berg: Berg, aim: Point, outlook: Outlook) {
  paint_tow(surface, berg, outlook, "#ffffff")
  surface.ring(on_map(aim), 3.0 * surface.pixel, "#ffffff", width: 2.0)
}

// Returns the words at an aim, and their color. They begin with the sailing that the berg would be
// tagged for. If the ferry is waiting for it, but it would be clear in time, that's only a delay.
pub fn aim_tag(season: Season, berg: Berg, plan: Lookout) -> (Text, Text) {
  var words = List<Text>(), blocked = plan.blocked_sailings(season, berg.id)
  if sailing_held_by(berg, season) is some(held)
      and not plan.has_in_lane(berg.id, held + patience) {
    words.push("Delays the {time_of_day(held)}")
    blocked.retain(due => due != held)
  }

  if blocked.first() is some(due) {
    words.push("Blocks the {time_of_day(due)}")
  } else if plan.on(berg.id) is some(outlook) and outlook.is_left_aground {
    words.push(if outlook.tow.last() == berg.place { "Stuck that way" } else { "Runs aground" })
  }

  if words.is_empty() { return ("Misses the ferry", "#8ff0d8") }
  (words.join(". "), if plan.threat(season, berg) is none { aground_color } else { warning_color })
}

// Returns the lines about fuel that go under those words, each with its color.
pub fn fuel_notes(cost: Cost) -> List<(Text, Text)> {
  var notes: List<(Text, Text)> = [
    ("Burns {wording.liters((cost.liters + 5) / 10 * 10)}", burn_color),
  ]
  if cost.is_broken_off { notes.push(("Would be broken off", shortage_color)) }
  if cost.waits_for_fuel { notes.push(("Would wait for fuel", shortage_color)) }
  notes
}
