// The lines at an aim, which say what the tow would achieve and what it would burn.
import ../rules/berg { Berg }
import ../rules/forecast { Cost }
import ../rules/plan { Aim, Plan }
import ../wording
import ./bergs { aground_color }
import ./scene { warning_color }

const miss_color = "#8ff0d8"
pub const burn_color = "#dce8f0"
pub const shortage_color = "#ff9f8f"

pub data Line { words: Text, color: Text }

// The notes go under the heading. `berg` is as it would lie at the aim.
pub data AimTag { heading: Line, notes: List<Line>, berg: Berg }

// Returns none if no tow is being aimed.
pub fn AimTag.of(plan: Plan) -> AimTag? {
  aim = try plan.aim
  AimTag {
    heading: Line { words: wording.effects(aim), color: color_of(aim) },
    notes: fuel_notes(plan.outlook.cost),
    berg: Berg { ..plan.berg, place: aim.goal },
  }
}

fn color_of(aim: Aim) -> Text {
  if aim.effects.is_empty() { return miss_color }
  if aim.is_threat { warning_color } else { aground_color }
}

pub fn fuel_notes(cost: Cost) -> List<Line> {
  warnings = wording.fuel_warnings(cost).map(words => Line { words, color: shortage_color })
  [Line { words: wording.burn(cost), color: burn_color }] + warnings
}
