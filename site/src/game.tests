import test_tabs { BrowserTab, wait }
import ./helpers { clock, deep_berg, drag, duties, idle_for, shallow_berg, start_season }

with test_tabs

const third_berg = (720.0, 1120.0)
const mid_channel = (1500.0, 1000.0)

fn come_back(tab: BrowserTab) {
  tab.reload()
  tab.click("Back to this season")
}

test "after a reload, a season comes back paused, with its orders in their turn" {
  tab = start_season()
  for berg in [shallow_berg, deep_berg, third_berg] { drag(tab, berg, mid_channel) }
  wait(4s)
  tab.press("p")
  expect duties(tab) == ["Towing berg 1", "Towing berg 2", "Berg 3"]

  come_back(tab)
  wait(1s)
  expect clock(tab) == "Day 1 of 3 03:20" and tab.is_visible("Paused. You can still give orders.")
  expect duties(tab) == ["Towing berg 1", "Towing berg 2", "Berg 3"]
}

test "one click on a level doesn't end the season" {
  tab = start_season()
  idle_for(tab, 1)
  tab.click("Menu")
  tab.click("Start Midsummer")
  expect clock(tab) == "Day 1 of 3 03:00"
}
