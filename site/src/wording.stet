// What the page says about the ferry, a tug, a berg, an aim or an event.
import ./rules/berg { Berg }
import ./rules/calendar { day_number, time_of_day }
import ./rules/ferry { Sailing, blocks_lane, patience }
import ./rules/fleet { Fleet }
import ./rules/forecast { Cost }
import ./rules/ice { Sighting }
import ./rules/logbook { Event }
import ./rules/plan { Aim, Effect }
import ./rules/season { Season }
import ./rules/supply { Level }
import ./rules/tug { News, Tug }

// Returns a phrase such as "berg 4" or "bergs 1, 2 and 7".
pub fn names_of(bergs: [Berg]) -> Text {
  ids = bergs.map(berg => "{berg.id}")
  last = ids.last() else return "no ice"
  if ids.size == 1 { "berg {last}" } else { "bergs {ids[..ids.size - 1].join(", ")} and {last}" }
}

pub fn progress(level: Level, minute: Int) -> Text {
  "{level.label}, day {day_number(minute)}, {time_of_day(minute)}"
}

pub fn ferry_status(season: Season) -> Text {
  quay = season.ferry.quay().label
  if season.ferry.under_way_since(season.minute) is not none { return "Crossing to {quay}." }
  due = season.next_due() else return "Tied up at {quay} for the season."
  if season.minute < due { return "Next sailing {time_of_day(due)}, from {quay}." }
  "Held by {names_of(season.ice.bergs.filter(blocks_lane))}. It waits until {time_of_day(due + patience)}."
}

pub fn outcome(sailing: Sailing) -> Text {
  if sailing.outcome is :sailed(minute) and minute > sailing.due {
    return "Late by {minute - sailing.due} min"
  }

  sailing.verdict().label
}

pub fn liters(amount: Int) -> Text { amount.with_noun("liter") }

pub fn fuel_burned(amount: Int) -> Text {
  if amount == 0 { "No fuel was burned." } else { "The tugs burned {liters(amount)} of fuel." }
}

pub fn duty(tug: Tug, fleet: Fleet) -> Text {
  if fleet.is_filling(tug) { return "Refueling" }
  berg = tug.berg.map(id => "berg {id}") else ""
  match tug.duty() {
    :standing_by => "Standing by"
    :fetching => "Fetching {berg}"
    :roping => "Roping {berg}"
    :towing => "Towing {berg}"
    :running_home if tug.is_hurrying => "Hurrying home"
    :running_home => "Running home"
    :laid_up => "Waiting for fuel"
  }
}

pub fn course(berg: Berg, season: Season) -> Text {
  if season.fleet.tug_on(berg.id)?.duty() == :towing { return "in tow" }
  if berg.is_aground() { return "aground" }
  meters_an_hour = berg.velocity(season.minute).x * 60 / 100
  if meters_an_hour.abs() < 10 { return "barely drifting" }
  "{meters_an_hour.abs()} m an hour {if meters_an_hour > 0 { "seaward" } else { "inland" }}"
}

pub fn effects(aim: Aim) -> Text {
  if aim.effects.is_empty() { "Misses the ferry" } else { aim.effects.map(effect_words).join(". ") }
}

fn effect_words(effect: Effect) -> Text {
  match effect {
    :delays(due) => "Delays the {time_of_day(due)}"
    :blocks(due) => "Blocks the {time_of_day(due)}"
    :runs_aground => "Runs aground"
    :stays_stuck => "Stuck that way"
  }
}

// It's to the nearest 10 liters.
pub fn burn(cost: Cost) -> Text { "Burns {liters((cost.liters + 5) / 10 * 10)}" }

pub fn fuel_warnings(cost: Cost) -> List<Text> {
  var warnings = List<Text>()
  if cost.is_broken_off { warnings.push("Would be broken off") }
  if cost.waits_for_fuel { warnings.push("Would wait for fuel") }
  warnings
}

// Returns none for an event that isn't worth a call on the radio.
pub fn report(event: Event) -> Text? {
  match event {
    :sighting(sighting) => ice_report(sighting)
    :sailing(sailing) => "The {time_of_day(sailing.due)} {fate(sailing)}."
    :tow_lost(berg) => "The tow of berg {berg} is off."
    :fuel(news) => fuel_report(news)
  }
}

fn fuel_report(news: News) -> Text {
  match news {
    :turned_home(tug, some(berg)) =>
      "{tug.label} is low on fuel. It has dropped berg {berg} and is running home."
    :turned_home(tug, none) => "{tug.label} is low on fuel, and is running home."
    :depot_ran_dry => "The depot has run dry."
    :ration_came(amount) => "A ration of {liters(amount)} has come to the depot."
  }
}

fn fate(sailing: Sailing) -> Text {
  match sailing.outcome {
    :sailed(minute) if minute == sailing.due => "left on time"
    :sailed(minute) => "left {(minute - sailing.due).with_noun("minute")} late"
    :canceled(blockers) => "is canceled, with {names_of(blockers)} in the lane"
  }
}

fn ice_report(sighting: Sighting) -> Text? {
  (id, draft) = (sighting.berg.id, sighting.berg.draft())
  match sighting.change {
    :calved => "The glacier calved berg {id}, {draft} m deep."
    :strayed_in => "Berg {id} came in from the sea, {draft} m deep."
    :grounded => "Berg {id} ran aground."
    :refloated => "Berg {id} is afloat again."
    :rolled(old_draft) => "Berg {id} rolled, from {old_draft} m deep to {draft} m."
    :split(piece) => "Berg {id} split into {sighting.berg.ice} and {piece.ice} units."
    :melted | :went_to_sea => none
  }
}
