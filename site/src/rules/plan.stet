// What's in store for the berg that the player has chosen, and what a tow that's being aimed for it
// would achieve.
import ./berg { Berg }
import ./ferry { patience }
import ./forecast { Lookout, Outlook, sailing_held_by }
import ./point { Point }
import ./season { Season }

pub type Effect = delays(due: Int) | blocks(due: Int) | runs_aground | stays_stuck

// `is_threat` is whether the berg would be tagged for a sailing.
pub data Aim { goal: Point, effects: List<Effect>, is_threat: Bool }

// If there's an aim, the outlook is as it would be once that was ordered.
pub data Plan { berg: Berg, outlook: Outlook, aim: Aim? }

pub fn Plan.new(season: Season, lookout: Lookout, berg: Berg, goal: Point?) -> Plan {
  supposed = lookout.supposing(season, berg, goal)
  outlook = supposed.on(berg.id) else panic("a berg in the fjord always gets an outlook")
  aim = goal.map(place => Aim {
    goal: place,
    effects: effects_on(berg, outlook, season, supposed),
    is_threat: supposed.threat(season, berg) is not none,
  })

  Plan { berg, outlook, aim }
}

// They begin with the sailing that the berg would be tagged for. If the ferry is waiting for it,
// but it would be clear in time, that's only a delay. There are none if it would just miss the
// ferry.
fn effects_on(berg: Berg, outlook: Outlook, season: Season, supposed: Lookout) -> List<Effect> {
  var effects = List<Effect>(), blocked = supposed.blocked_sailings(season, berg.id)
  if sailing_held_by(berg, season) is some(held)
      and not supposed.has_in_lane(berg.id, held + patience) {
    effects.push(:delays(held))
    blocked.retain(due => due != held)
  }

  if blocked.first() is some(due) {
    effects.push(:blocks(due))
  } else if outlook.is_left_aground {
    effects.push(if outlook.tow.last() == berg.place { :stays_stuck } else { :runs_aground })
  }

  effects
}
