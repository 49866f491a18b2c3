import test_tabs { css, wait }
import ./helpers { clock, color_on, duties, hex, shallow_berg, start_season, tap_at }
import ./rules/season_helpers { seal_bank }

with test_tabs

test "an hour takes three seconds, or one at speed, and none passes in a pause" {
  tab = start_season()
  wait(3s)
  expect clock(tab) == "Day 1 of 3 03:00"
  tab.click("Fast forward")
  wait(1s)
  expect clock(tab) == "Day 1 of 3 04:00"
  tab.click("Pause")
  wait(3s)
  expect clock(tab) == "Day 1 of 3 04:00"
}

test "on a phone the map stands on end, and two taps order a tow" {
  tab = start_season(width: 390)
  box = tab.bounding_box(css("#scene"))
  expect box.height > box.width and box.y + box.height <= 800.0
  expect not tab.overflows_horizontally(css("html"))
  expect hex(color_on(tab, "#scene", 1080.0, 930.0)) == "#f8fdff"
  for place in [shallow_berg, seal_bank] { tap_at(tab, place) }
  expect duties(tab) == ["Fetching berg 1", "Standing by"]
  tab.click("Chart")
  expect not tab.overflows_horizontally(css("html"))
}

test "clicking about at random breaks nothing" {
  set_time_limit(120s)
  start_season().run_random_steps(40)
}
