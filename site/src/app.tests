import test_tabs { css, wait }
import ./helpers {
  blank_tab, clock, color_on, drag, duties, hex, pause_after, point_at, shallow_berg, start_season,
  tap_at,
}
import ./rules/season_helpers { anvil, at, berg_in, seal_bank, season_at }

with test_tabs

test "README.md's first morning goes as it says, even for a player who's slow to pause" {
  set_time_limit(120s)
  minutes_lost = each(0, 90)
  tab = blank_tab()
  tab.visit("/?season=thaw&ice=1")
  tab.click("Start Spring thaw")
  pause_after(tab, minutes_lost)
  model = season_at(:thaw, 1, at(2, minutes_lost))
  for (id, shoal) in [(1, seal_bank), (2, anvil)] {
    place = berg_in(model, id).place
    point_at(tab, place)
    expect tab.texts(css(".berg p")) == ["On course to block the 11:00"]
    drag(tab, place, shoal)
    point_at(tab, place)
    expect tab.texts(css(".berg p")) == ["On course to miss the ferry."]
  }

  expect duties(tab) == ["Fetching berg 1", "Fetching berg 2"]
  tab.press("p")
  wait(30s)
  expect tab.is_visible("Berg 1 ran aground.") and tab.is_visible("Berg 2 ran aground.")
  expect tab.is_visible("The 11:00 left on time.")
}

test "an hour takes three seconds, or one at speed, and none passes in a pause" {
  tab = start_season()
  wait(3s)
  expect clock(tab) == "Day 1 of 3 03:00"
  tab.click("Fast forward")
  wait(1s)
  expect clock(tab) == "Day 1 of 3 04:00"
  tab.click("Pause")
  wait(3s)
  expect clock(tab) == "Day 1 of 3 04:00"
}

test "on a phone the map stands on end, and two taps order a tow" {
  tab = start_season(width: 390)
  box = tab.bounding_box(css("#scene"))
  expect box.height > box.width and box.y + box.height <= 800.0
  expect not tab.overflows_horizontally(css("html"))
  expect hex(color_on(tab, "#scene", 1080.0, 930.0)) == "#f8fdff"
  for place in [shallow_berg, seal_bank] { tap_at(tab, place) }
  expect duties(tab) == ["Fetching berg 1", "Standing by"]
  tab.click("Chart")
  expect not tab.overflows_horizontally(css("html"))
}

test "clicking about at random breaks nothing" {
  set_time_limit(120s)
  start_season().run_random_steps(40)
}
