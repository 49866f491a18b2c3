// What the map shows of the future: tows that are ordered or being aimed, and the drift after them.
import ../rules/berg { Berg }
import ../rules/fjord
import ../rules/forecast { Lookout, Outlook }
import ../rules/plan { Plan }
import ../rules/season { Season }
import ./bergs { aground_color, reach_of }
import ./boats
import ./scenery { Ledges }
import ./surface { Surface, on_map }

// Shows where the chosen berg would ground, where it will drift, and that it's chosen.
pub fn paint_chosen(surface: Surface, ledges: Ledges, plan: Plan) {
  paint_shallows(surface, ledges, plan.berg)
  paint_drift(surface, plan.berg, plan.outlook)
  edge = plan.berg.radius_in_meters() + 6.0 * surface.pixel
  surface.ring(on_map(plan.berg.place), edge, "#ffffff", width: 2.0, dash: 9.0)
}

// Shades all the water that's too shallow for this berg.
fn paint_shallows(surface: Surface, ledges: Ledges, berg: Berg) {
  deep_enough = fjord.ledges.find_where(ledge => ledge >= berg.draft())
  surface.fill_loops(ledges[0] + (deep_enough.map(at => ledges[at]) else []), "#f0cf7d59")
  surface.outline("{aground_color}aa")
  surface.erase(scenery.glacier_outline())
}

pub fn paint_orders(surface: Surface, season: Season, lookout: Lookout) {
  for id, _ in season.fleet.orders {
    berg = season.ice.find(id) else continue
    tug = season.fleet.tug_on(id)
    color = tug.map(it => boats.color_of(it.name)) else "#c4d3e0"
    paint_tow(surface, berg, lookout.on(id) else continue, color)
    if tug is some(it) and it.duty() == :fetching {
      surface.line([on_map(it.place), on_map(berg.place)], "{color}99", width: 1.5, dash: 0.5)
    }
  }
}

fn paint_tow(surface: Surface, berg: Berg, outlook: Outlook, color: Str) {
  end = outlook.tow.last() else return
  surface.line(outlook.tow.map(on_map), color, width: 2.0, dash: 6.0)
  surface.disc(on_map(end), berg.radius_in_meters(), "{color}33")
  surface.outline(color, width: 1.5)
}

pub fn paint_drift(surface: Surface, berg: Berg, outlook: Outlook) {
  end = outlook.drift.last() else return
  color = reach_of(berg.draft()).color
  surface.line(outlook.drift.map(on_map), color, width: 2.5, dash: 0.5)
  surface.disc(
    on_map(end),
    4.0 * surface.pixel,
    if outlook.ends_aground { aground_color } else { color },
  )
}

// Shows where the tow would end, if one is being aimed.
pub fn paint_aim(surface: Surface, plan: Plan) {
  aim = plan.aim else return
  paint_tow(surface, plan.berg, plan.outlook, "#ffffff")
  surface.ring(on_map(aim.goal), 3.0 * surface.pixel, "#ffffff", width: 2.0)
}
