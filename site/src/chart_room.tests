import test_tabs { BrowserTab, css, wait }
import ./helpers { anvil, clock, color_on, deep_berg, drag, hex, idle_for, start_season }
import ./rules/point { Point }

with test_tabs

test "the chart stops the clock, and says so when there are no sailings yet" {
  tab = start_season()
  tab.click("Chart")
  wait(3s)
  expect clock(tab) == "Day 1 of 3 02:00" and tab.is_visible("The first sailing is at 06:00.")

  // The opening bergs have 620, 1700, 260, 1100, 900 and 180 units.
  expect tab.texts(css(".account dd")) == ["4,760", "0", "0", "4,760"]
}

// A line is thin, so this looks for its ink in a small cross round the place.
fn has_ink(tab: BrowserTab, x: F64, y: F64, ink: Str) -> Bool {
  wait(500ms)
  [0.0, 2.0, -2.0, 4.0, -4.0].any(nudge => {
    hex(color_on(tab, "#chart", x + nudge, y)) == ink
      or hex(color_on(tab, "#chart", x, y + nudge)) == ink
  })
}

// Returns where a berg is at this minute, from a season that's played without the page.
fn place_of(id: Int, minute: Int, tows_to_anvil: Bool = false) -> (F64, F64) {
  var model = season.Season(:thaw, 1)
  if tows_to_anvil { model.order_tow(id, Point.from_meters(anvil.0, anvil.1)) }
  while model.minute < minute { model.pass_minute() }
  model.ice.find(id)?.place.in_meters() else panic("it has gone")
}

test "tracks are inked where the bergs went, in the color of their depth or of a tow" {
  set_time_limit(120s)
  tab = start_season()
  drag(tab, deep_berg, anvil)
  idle_for(tab, 8)
  tab.click("Chart")
  (shallow, deep, towed) =
    (place_of(1, 300), place_of(4, 400), place_of(2, 185, tows_to_anvil: true))
  expect has_ink(tab, shallow.0, shallow.1, Reach.shallow.ink)
  expect has_ink(tab, deep.0, deep.1, Reach.deep.ink)
  expect has_ink(tab, towed.0, towed.1, chart.tow_ink)

  tab.type("Replay the season", "240")
  expect tab.is_visible("Up to day 1, 04:00")
  expect has_ink(tab, towed.0, towed.1, chart.tow_ink)
  expect not has_ink(tab, shallow.0, shallow.1, Reach.shallow.ink)
}

test "a canceled sailing is listed, and marked where its berg was, which can be traced" {
  set_time_limit(120s)
  tab = start_season()
  idle_for(tab, 12)
  tab.click("Chart")
  expect tab.texts(css("td:first-child")) == ["Day 1, 06:00", "Day 1, 11:00"]
  expect tab.texts(css("td span")) == ["On time", "Canceled"]
  (culprit, bystander) = (place_of(2, 720), place_of(1, 300))
  expect has_ink(tab, culprit.0, culprit.1, chart.red_ink)

  // The timetable's 3400 m are three days, from 100 m.
  expect has_ink(tab, 383.0, 1860.0, "#2b8a57") and has_ink(tab, 619.0, 1860.0, chart.red_ink)

  tab.click("Trace the ice that canceled Day 1, 11:00")
  expect has_ink(tab, culprit.0, culprit.1, chart.red_ink)
  expect not has_ink(tab, bystander.0, bystander.1, Reach.shallow.ink)
  tab.click("Trace the ice that canceled Day 1, 11:00")
  expect has_ink(tab, bystander.0, bystander.1, Reach.shallow.ink)

  tab.type("Replay the season", "719")
  expect not has_ink(tab, culprit.0, culprit.1, chart.red_ink)
}
