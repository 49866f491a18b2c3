// The season's chart: every drift track and every sailing, in ink on paper.
import ../rules/calendar { day, day_number }
import ../rules/ferry { Quay, Sailing, Verdict, timetable }
import ../rules/fjord
import ../rules/ice { Sighting }
import ../rules/logbook { Fix }
import ../rules/season { Season }
import ./bergs { reach_of }
import ./scenery { Ledges, glacier_outline, lane_edges, lane_middle, off_shore }
import ./surface { Spot, Surface, on_map, place_font }

const paper = "#fbf7ea"
const ink = "#3d3a32"
pub const tow_ink: Literal = "#e07b12"
pub const ground_ink: Literal = "#8a6a2c"
pub const red_ink: Literal = "#d1261b"

const water_tints: List<Text> = [
  "#bcdbdc",
  "#c9e2e0",
  "#d6e9e3",
  "#e1eee6",
  "#ebf2e8",
  "#f3f5e9",
  paper,
]

// Shows the season up to the minute `until`. If `picked` has any bergs' ids, the rest are faint.
pub fn paint(surface: Surface, ledges: Ledges, season: Season, until: Int, picked: [Int]) {
  // Nothing in the logbook is skipped, once the replay has reached it.
  claim every _, track in season.logbook.tracks {
    if track.all(fix => fix.minute <= until) { paint_track(track: track) called }
  }

  claim every entry in season.logbook.entries {
    if entry.minute <= until and entry.event is :sailing(sailing) {
      paint_sailing(sailing: sailing) called
    }
  }

  paint_sheet(surface, ledges, season)
  for id, track in season.logbook.tracks {
    invariant every other, fixes in season.logbook.tracks {
      if not _rest.has(other) and fixes.all(fix => fix.minute <= until) {
        paint_track(track: fixes) called
      }
    }

    so_far = track[..track.partition_point(fix => fix.minute <= until)]
    surface.faded(
      opacity(id, picked),
      () => paint_track(surface, so_far, if picked.has(id) { 2.6 } else { 1.3 }),
    )
  }

  entries = season.logbook.entries.filter(entry => entry.minute <= until)
  for entry in entries {
    :sighting(sighting) = entry.event else continue
    surface.faded(opacity(sighting.berg.id, picked), () => paint_sighting(surface, sighting))
  }

  paint_timetable(surface, season)
  for done, entry in entries {
    invariant every i in 0..done {
      if entries[i].event is :sailing(sailing) { paint_sailing(sailing: sailing) called }
    }

    if entry.event is :sailing(sailing) { paint_sailing(surface, season, sailing, picked) }
  }
}

fn opacity(berg: Int, picked: [Int]) -> F64 {
  if picked.is_empty() or picked.has(berg) { 1.0 } else { 0.13 }
}

fn paint_sheet(surface: Surface, ledges: Ledges, season: Season) {
  surface.box(0.0, 0.0, fjord.length, fjord.breadth, "#ecdfba")
  for i, loops in ledges {
    surface.fill_loops(loops, water_tints[i])
    surface.outline(if i == 0 { ink } else { "#6c9aa255" }, width: if i == 0 { 1.0 } else { 0.6 })
  }

  surface.fill(glacier_outline(), "#ffffff")
  surface.outline("#6c9aa2")
  for edge in lane_edges() { surface.line(edge, "#b0409a", dash: 7.0) }
  for shoal in fjord.shoals {
    surface.label(shoal.name, Spot(shoal.x, shoal.y), "#5d8087", font: place_font)
  }

  for quay in Quay.all {
    surface.label(quay.label, off_shore(quay, lane_middle, -55.0), ink, font: place_font)
  }

  surface.label("Glacier", Spot(180.0, 1000.0), ink, font: place_font)
  if not surface.is_turned {
    surface.label(
      "The ice of Isvik Fjord",
      Spot(520.0, 120.0),
      ink,
      font: "bold 18px Georgia, serif",
    )
    surface.label(
      "{season.level.label}, no. {season.seed}",
      Spot(520.0, 120.0 + 22.0 * surface.pixel),
      ink,
      font: place_font,
    )
  }
}

// Stretches of one color are drawn as one line.
fn paint_track(surface: Surface, track: [Fix], width: F64) {
  last = track.last() else return
  inks = track[1..].map(fix => if fix.is_towed { tow_ink } else { reach_of(fix.draft).ink })
  var start = 0
  for i, color in inks {
    if inks.get(i + 1) == color { continue }
    surface.line(track[start..i + 2].map(fix => on_map(fix.place)), color, width: width)
    start = i + 1
  }

  surface.disc(on_map(last.place), 2.4 * surface.pixel, reach_of(last.draft).ink)
}

fn paint_sighting(surface: Surface, sighting: Sighting) {
  center = on_map(sighting.berg.place)
  match sighting.change {
    :grounded => surface.fill(symbol(surface, center, [(0, -4), (4, 3), (-4, 3)]), ground_ink)
    :split(piece) => {
      surface.line([center, on_map(piece.place)], reach_of(piece.draft()).ink)
      surface.fill(symbol(surface, center, [(0, -4), (4, 0), (0, 4), (-4, 0), (0, -4)]), paper)
      surface.outline(ink)
    }
    :rolled(_) => {
      surface.disc(center, 3.0 * surface.pixel, paper)
      surface.outline(ink)
    }
    :calved | :strayed_in | :refloated | :melted | :went_to_sea => {}
  }
}

fn symbol(surface: Surface, center: Spot, pixels: [(Int, Int)]) -> List<Spot> {
  pixels.map(((x, y)) => center + Spot(F64(x), F64(y)) * surface.pixel)
}

// The timetable is a line along the foot of the chart.
fn on_timetable(season: Season, minute: Int) -> Spot {
  Spot(100.0 + 3400.0 * F64(minute) / F64(season.level.days * day), 1860.0)
}

fn paint_timetable(surface: Surface, season: Season) {
  for midnight in 0..season.level.days * day by day {
    surface.line(
      [240, day - 60].map(minute => on_timetable(season, midnight + minute)),
      ink,
      width: 0.8,
    )
    middle = on_timetable(season, midnight + 810) + Spot(0.0, 75.0)
    surface.label(
      "{if surface.is_turned { "" } else { "Day " }}{day_number(midnight)}",
      middle,
      ink,
      font: place_font,
    )
  }

  for index in 0..season.sailings_in_all() {
    surface.disc(on_timetable(season, timetable(index)), 3.0 * surface.pixel, paper)
    surface.outline(ink, width: 0.8)
  }
}

table ink_for(verdict: Verdict) -> Str {
  :on_time  => "#2b8a57"
  :late     => "#d9a012"
  :canceled => red_ink
}

// A canceled sailing has a line to a cross on each berg that was in its way.
fn paint_sailing(surface: Surface, season: Season, sailing: Sailing, picked: [Int]) {
  slot = on_timetable(season, sailing.due)
  surface.disc(slot, 5.0 * surface.pixel, ink_for(sailing.verdict()))
  for berg in sailing.blockers() {
    surface.faded(opacity(berg.id, picked), () => {
      surface.line([slot, on_map(berg.place)], "{red_ink}77", width: 0.8, dash: 2.0)
      for slant in [-4, 4] {
        surface.line(
          symbol(surface, on_map(berg.place), [(-4, -slant), (4, slant)]),
          red_ink,
          width: 2.6,
        )
      }
    })
  }
}
