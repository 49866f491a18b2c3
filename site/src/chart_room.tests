import test_tabs { BoundingBox, BrowserTab, css, wait }
import ./helpers {
  clock, color_on, deep_berg, drag, hex, idle_for, resume_season, start_season, windows,
}
import ./rules/berg { Berg }
import ./rules/ice { Change }
import ./rules/point { Point, meter }
import ./rules/season_helpers { Tow, anvil, berg_in, season_at }

with test_tabs

test "the chart stops the clock, and says so when there are no sailings yet" {
  tab = start_season()
  tab.click("Chart")
  wait(3s)
  expect clock(tab) == "Day 1 of 3 02:00" and tab.is_visible("The first sailing is at 06:00.")

  // The opening bergs have 620, 1700, 260, 1100, 900 and 180 units.
  expect tab.texts(css(".account dd")) == ["4,760", "0", "0", "4,760"]
}

// A line is thin, so this looks for its ink in a small cross round the place.
fn has_ink_now(tab: BrowserTab, x: F64, y: F64, ink: Str) -> Bool {
  [0.0, 2.0, -2.0, 4.0, -4.0].any(nudge => {
    hex(color_on(tab, "#chart", x + nudge, y)) == ink
      or hex(color_on(tab, "#chart", x, y + nudge)) == ink
  })
}

fn has_ink(tab: BrowserTab, x: F64, y: F64, ink: Str) -> Bool {
  wait(500ms)
  has_ink_now(tab, x, y, ink)
}

// Returns where a berg is at this minute, from a season that's played without the page.
fn place_of(id: Int, minute: Int, tows: [Tow] = []) -> (F64, F64) {
  berg_in(season_at(:thaw, 1, minute, tows: tows), id).place.in_meters()
}

test "tracks are inked where the bergs went, in the color of their depth or of a tow" {
  set_time_limit(120s)
  tab = start_season()
  drag(tab, deep_berg, anvil)
  idle_for(tab, 8)
  tab.click("Chart")
  (shallow, deep, towed) =
    (place_of(1, 300), place_of(4, 400), place_of(2, 185, tows: [(2, anvil)]))
  expect has_ink(tab, shallow.0, shallow.1, Reach.shallow.ink)
  expect has_ink(tab, deep.0, deep.1, Reach.deep.ink)
  expect has_ink(tab, towed.0, towed.1, chart.tow_ink)

  tab.type("Replay the season", "240")
  expect tab.is_visible("Up to day 1, 04:00")
  expect has_ink(tab, towed.0, towed.1, chart.tow_ink)
  expect not has_ink(tab, shallow.0, shallow.1, Reach.shallow.ink)
}

test "a canceled sailing is listed, and marked where its berg was, which can be traced" {
  set_time_limit(120s)
  tab = start_season()
  idle_for(tab, 12)
  tab.click("Chart")
  expect tab.texts(css("td:first-child")) == ["Day 1, 06:00", "Day 1, 11:00"]
  expect tab.texts(css("td span")) == ["On time", "Canceled"]
  (culprit, bystander) = (place_of(2, 720), place_of(1, 300))
  expect has_ink(tab, culprit.0, culprit.1, chart.red_ink)

  // The timetable's 3400 m are three days, from 100 m.
  expect has_ink(tab, 383.0, 1860.0, "#2b8a57") and has_ink(tab, 619.0, 1860.0, chart.red_ink)

  tab.click("Trace the ice that canceled Day 1, 11:00")
  expect has_ink(tab, culprit.0, culprit.1, chart.red_ink)
  expect not has_ink(tab, bystander.0, bystander.1, Reach.shallow.ink)
  tab.click("Trace the ice that canceled Day 1, 11:00")
  expect has_ink(tab, bystander.0, bystander.1, Reach.shallow.ink)

  tab.type("Replay the season", "719")
  expect not has_ink(tab, culprit.0, culprit.1, chart.red_ink)
}

const more_below = "↓ Scroll for more of the 12 sailings"

test "in a window of any shape, the list says so just when it has more sailings below" {
  set_time_limit(180s)
  tab = resume_season(:thaw, 1, 72 * 60 - 2)
  tab.press("p")
  wait(1s)
  expect tab.is_visible(more_below) and tab.bounding_box(css(".more")).y < 780.0
  tab.scroll_by(css("td", text: "Day 1, 06:00"), 0, 2000)
  wait(1s)
  expect tab.is_visible("Day 3, 21:00") and not tab.is_visible(more_below)

  tab.scroll_by(css("td", text: "Day 3, 21:00"), 0, -2000)
  for (width, height) in windows {
    tab.resize(width, height)
    wait(1s)
    (rows, frame) =
      (tab.bounding_box(css(".sailings table")), tab.bounding_box(css(".sailings > div")))
    expect tab.is_visible(more_below) == (rows.y + rows.height > frame.y + frame.height + 2.0)
  }
}

test "on a small laptop, the zoom buttons don't hide the season's last sailing" {
  tab = start_season(width: 1024)
  tab.click("Chart")
  box = tab.bounding_box(css("#chart"))

  // Its mark is 10 pixels across, at 3358 m along the timetable.
  (x, y) = (box.x + 3358.0 / 4000.0 * box.width, box.y + 1860.0 / 2000.0 * box.height)
  mark = BoundingBox { x: x - 5.0, y: y - 5.0, width: 10.0, height: 10.0 }
  expect not tab.bounding_box("Zoom in").overlaps(mark)
}

test "the chart is drawn again when a narrow window only gets shorter, and so turns it" {
  tab = start_season(width: 560)
  tab.click("Chart")
  expect has_ink(tab, 100.0, 800.0, "#ffffff")
  tab.resize(560, 400)
  expect has_ink(tab, 100.0, 800.0, "#ffffff")
}

test "in a window of any shape, no control covers any of the chart or its legend" {
  tab = start_season()
  tab.click("Chart")
  for (width, height) in windows {
    tab.resize(width, height)
    shown = tab.bounding_boxes(css("#chart, .legend li"))
    controls = tab.bounding_boxes(css("button, input"))
    expect controls.all(control => not shown.any(box => box.overlaps(control)))
  }
}

test "however the window is reshaped, the chart has its land, ice and water in their places" {
  set_time_limit(60s)
  tab = start_season()
  tab.click("Chart")
  for (width, height) in windows + windows.reversed() {
    tab.resize(width, height)
    wait(500ms)
    places = [(100.0, 800.0), (3000.0, 100.0), (3800.0, 1000.0), (3800.0, 1950.0)]
    expect places.map(((x, y)) => hex(color_on(tab, "#chart", x, y)))
      == ["#ffffff", "#ecdfba", "#fbf7ea", "#ecdfba"]
  }
}

// A season that's left alone, watched without the page and without the logbook's tracks. `paths`
// has each berg every 20 minutes, and `visitors` has the bergs that passed in or beside each
// square.
data Survey {
  season: season.Season,
  paths: Map<Int, List<Berg>> = Map(),
  visitors: Map<(Int, Int), Set<Int>> = Map(),
}

// The visitor that stands for a symbol, which may hide a track.
const symbol = 0

fn square_of(place: Point) -> (Int, Int) { (place.x / (15 * meter), place.y / (15 * meter)) }

fn Survey.visit(edit self, visitor: Int, place: Point, reach: Int) {
  (column, row) = square_of(place)
  for x in column - reach..=column + reach {
    for y in row - reach..=row + reach { _ = @visitors.get_or_insert((x, y), Set()).add(visitor) }
  }
}

fn Survey.new(seed: Int) -> Survey {
  var survey = Survey { season: season.Season(:thaw, seed) }
  while not survey.season.is_over() {
    survey.season.pass_minute()
    for berg in copy survey.season.ice.bergs {
      survey.visit(berg.id, berg.place, 1)
      edit path = survey.paths.get_or_insert(berg.id, [])
      if survey.season.minute % 20 == 0 { path.push(berg) }
    }
  }

  for entry in copy survey.season.logbook.entries {
    match entry.event {
      :sighting(seen) if seen.change is :grounded | :split(_) | :rolled(_) =>
        survey.visit(symbol, seen.berg.place, 2)
      :sailing(sailing) => for berg in sailing.blockers() { survey.visit(symbol, berg.place, 2) }
      else => {}
    }
  }

  survey
}

// Returns the parts of a path where any ink has to be that berg's own.
fn Survey.lonely_parts(self, path: [Berg]) -> List<Berg> {
  path.filter(berg => @visitors[square_of(berg.place)].size == 1)
}

fn Survey.bergs_that(self, change: Change) -> List<Int> {
  @season.logbook.entries.filter_map(entry => {
    if entry.event is :sighting(seen) and seen.change == change { some(seen.berg.id) } else { none }
  })
}

fn is_inked(tab: BrowserTab, berg: Berg, ink: Str) -> Bool {
  (x, y) = berg.place.in_meters()
  has_ink_now(tab, x, y, ink)
}

// Returns the bergs whose tracks are on the chart. Each is looked for where it first runs alone,
// where it last does, and halfway between.
fn charted_bergs(tab: BrowserTab, survey: Survey) -> List<Int> {
  survey.paths.keys().filter(id => {
    parts = survey.lonely_parts(survey.paths[id])
    not parts.is_empty() and [0, parts.size / 2, parts.size - 1].all(at => {
      draft = parts[at].draft()
      reach: Reach = if draft < 50 { :shallow } else if draft <= 75 { :middling } else { :deep }
      is_inked(tab, parts[at], reach.ink)
    })
  })
}

fn final_chart(seed: Int) -> BrowserTab {
  tab = start_season(seed: seed)
  idle_for(tab, 71)
  tab
}

test "a whole season's chart has the track of every berg, however it came and went" {
  set_time_limit(300s)
  (tab, survey) = (final_chart(20), Survey(20))
  expect [Change.calved, :strayed_in, :went_to_sea].all(
    change => survey.bergs_that(change).size > 1
  )
  expect charted_bergs(tab, survey) == List.filled_by(32, i => i + 1)
}

test "it keeps the track of a berg that has melted, and marks every sailing and every culprit" {
  set_time_limit(300s)
  (tab, survey) = (final_chart(6), Survey(6))

  // Eight of this season's 39 bergs never get clear of other tracks and symbols.
  charted = charted_bergs(tab, survey)
  expect charted.size == 31
  expect survey.bergs_that(:melted) is [melted] and charted.has(melted)

  log = survey.season.ferry.log
  expect log.size == 12
    and survey.season.ferry.count(:late) > 0
    and log.any(it => it.blockers().size > 1)
  for sailing in log {
    ink = match sailing.verdict() {
      :on_time => "#2b8a57"
      :late => "#d9a012"
      :canceled => chart.red_ink
    }

    expect has_ink_now(tab, 100.0 + 3400.0 * F64(sailing.due) / 4320.0, 1860.0, ink)
    for berg in sailing.blockers() { expect is_inked(tab, berg, chart.red_ink) }
  }
}
