import test_tabs { BrowserTab, css, wait }
import ./helpers { click_at, clock, duties, idle_for, point_at, start_season }

with test_tabs

fn press_each(tab: BrowserTab, names: Str) {
  for name in names.split(' ') { tab.press(name) }
}

test "P pauses and F speeds up" {
  tab = start_season()
  press_each(tab, "f p")
  wait(1s)
  expect tab.is_visible("Paused. You can still give orders.")
  tab.press("p")
  wait(1s)
  expect clock(tab) == "Day 1 of 3 03:00"
}

test "a berg can be put aground by the keys alone, even after a visit to the tabs" {
  tab = start_season()
  tab.click("Fjord")
  press_each(tab, "n n t")
  expect duties(tab) == ["Standing by", "Standing by"]
  press_each(tab, "right down down down down down down t")
  expect duties(tab) == ["Standing by", "Fetching berg 2"]
  idle_for(tab, 2)
  expect tab.is_visible("Berg 2 ran aground.")
}

test "N goes round all the bergs, and C casts one off" {
  tab = start_season()
  press_each(tab, "n n n n n n n")
  expect tab.has_text(css(".berg h2"), "Berg 1 ")
  press_each(tab, "left t")
  expect duties(tab)[0] == "Fetching berg 1"
  click_at(tab, 1080.0, 930.0)
  tab.press("c")
  expect duties(tab)[0] == "Standing by"
}

test "Escape abandons a drag" {
  tab = start_season()
  point_at(tab, 1080.0, 930.0)
  tab.pointer_down()
  point_at(tab, 1700.0, 700.0)
  tab.press("escape")
  tab.pointer_up()
  expect duties(tab) == ["Standing by", "Standing by"]
}

test "a chosen berg that goes to sea can no longer be ordered about" {
  tab = start_season()
  click_at(tab, 2640.0, 720.0)
  expect tab.has_text(css(".berg h2"), "Berg 6 ")
  idle_for(tab, 14)
  expect tab.is_visible("Drag a berg to tow it")
  press_each(tab, "left t")
  expect duties(tab) == ["Standing by", "Standing by"]
}

test "where the map stands on end, Down aims down it and toward the sea" {
  tab = start_season(width: 390)
  press_each(tab, "p n down down down down down t p")
  wait(5s)
  tab.press("p")

  // Berg 1 began at (1080, 930), so the aim was 300 m further along the channel.
  point_at(tab, 1420.0, 910.0)
  expect tab.has_text(css(".berg h2"), "Berg 1 ") and duties(tab)[0] == "Standing by"
}
