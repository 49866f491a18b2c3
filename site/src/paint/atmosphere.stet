// Flecks in the currents, splashes and nightfall. Each follows from the time alone, so it stops in
// a pause and needs no state.
import math { pi, tau }
import ../rules/calendar { day }
import ../rules/currents { column_at }
import ../rules/ferry { Quay }
import ../rules/fjord
import ../rules/ice { Change }
import ../rules/logbook { Entry }
import ../rules/point { Point }
import ./bergs { Reach }
import ./scenery { houses }
import ./surface { Spot, Surface, on_map, polar, scatter }

const fleck_count = 120
const fleck_minutes = 70.0
const splash_minutes = 50.0
const darkest = 23.0 * 60.0

pub fn paint_currents(surface: Surface, now: F64) {
  for fleck in 0..fleck_count {
    lives = now / fleck_minutes + scatter(fleck, 0)
    (life, age) = (lives.to_int_clamped(), lives.floor_mod(1.0))
    x = 420.0 + 3560.0 * scatter(fleck, life)
    origin = Spot(x, fjord.across(x, 0.06 + 0.88 * scatter(life, fleck + 1)))
    column = column_at(Point.from_meters(origin.x, origin.y), now.to_int_clamped())
    is_deep = fleck % 2 == 0 and fjord.depth_at(Point.from_meters(origin.x, origin.y)) > 100
    velocity = on_map(if is_deep { column.deep } else { column.surface })
    head = origin + velocity * (age * fleck_minutes)
    color = if is_deep { Reach.deep.color } else { Reach.shallow.color }
    surface.faded(
      0.42 * (age * pi).sin(),
      () => surface.line([head - velocity * 16.0, head], color, width: 1.2),
    )
  }
}

table splash_word(change: Change) -> Str? {
  :calved                                => "Calved"
  :split(_)                              => "Split"
  :rolled(_)                             => "Rolled"
  :grounded                              => "Aground"
  :refloated                             => "Afloat"
  :strayed_in or :melted or :went_to_sea => none
}

// Something that has just happened to a berg. Its age goes from 0 to 1 as it fades.
pub data Splash { word: Text, center: Spot, radius: F64, age: F64, is_violent: Bool }

pub fn splashes(entries: [Entry], now: F64) -> List<Splash> {
  var found = List<Splash>()
  for entry in reverse entries {
    age = (now - F64(entry.minute)) / splash_minutes
    if age >= 1.0 { break }
    :sighting(sighting) = entry.event else continue
    word = splash_word(sighting.change) else continue
    (center, radius) = (on_map(sighting.berg.place), sighting.berg.radius_in_meters())
    is_violent = sighting.change is not :grounded and sighting.change is not :refloated
    found.push(Splash { word, center, radius, age, is_violent })
  }

  found
}

pub fn paint_splashes(surface: Surface, entries: [Entry], now: F64) {
  for splash in splashes(entries, now).filter(it => it.is_violent) {
    surface.faded(
      1.0 - splash.age,
      () => paint_waves(surface, splash.center, splash.radius, splash.age.sqrt()),
    )
  }
}

fn paint_waves(surface: Surface, center: Spot, radius: F64, spread: F64) {
  for reach in [60.0, 110.0, 170.0] {
    surface.ring(center, radius + reach * spread, "#ffffffaa", width: 150.0 / reach)
  }

  for chip in 0..16 {
    thrown = polar(tau * scatter(chip, 1), radius + 120.0 * spread * scatter(chip, 2))
    surface.disc(center + thrown, 3.0 + 6.0 * scatter(chip, 3), "#ffffff")
  }
}

// This far north a summer night is only a long dusk.
pub fn paint_night(surface: Surface, now: F64) {
  darkness = ((((now - darkest) / F64(day) * tau).cos() - 0.66) / 0.3).clamp(0.0, 1.0)
  if darkness == 0.0 { return }
  surface.faded(darkness, () => {
    surface.wash(0.0, fjord.breadth, "#5a285044", "#060f3a66")
    for house in houses(Quay.south) + houses(Quay.north) {
      surface.disc(house, 30.0, "#ffcf6b22")
      surface.disc(house, 6.0, "#ffe9a8")
    }
  })
}
