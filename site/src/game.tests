import random { Rng }
import test_tabs { BrowserTab, css, wait }
import ./helpers {
  clock, color_on, deep_berg, drag, duties, hex, idle_for, shallow_berg, start_season,
}

with test_tabs

const third_berg = (720.0, 1120.0)
const mid_channel = (1500.0, 1000.0)

fn come_back(tab: BrowserTab) {
  tab.reload()
  tab.click("Back to this season")
}

test "after a reload, a season comes back paused, with its orders in their turn" {
  tab = start_season()
  for berg in [shallow_berg, deep_berg, third_berg] { drag(tab, berg, mid_channel) }
  wait(4s)
  tab.press("p")
  expect duties(tab) == ["Towing berg 1", "Towing berg 2", "Berg 3"]

  come_back(tab)
  wait(1s)
  expect clock(tab) == "Day 1 of 3 03:20" and tab.is_visible("Paused. You can still give orders.")
  expect duties(tab) == ["Towing berg 1", "Towing berg 2", "Berg 3"]
}

test "one click on a level doesn't end the season" {
  tab = start_season()
  idle_for(tab, 1)
  tab.click("Menu")
  tab.click("Start Midsummer")
  expect clock(tab) == "Day 1 of 3 03:00"
}

// Returns the keys for an order, a new goal or a cast-off, for any of the first few bergs.
fn some_keys(edit rng: Rng) -> List<Text> {
  choice = List.filled(rng.between(1, 5), Text("n"))
  if rng.chance(0.25) { return choice + ["c", "escape"] }
  arrow = ["left", "right", "up", "down"][rng.below(4)]
  choice + List.filled(rng.between(3, 6), Text(arrow)) + ["t"]
}

// What a paused page says, and the colors of a line of pixels down the middle of its map.
fn picture_of(tab: BrowserTab) -> (Text, List<Text>) {
  (
    tab.screen(),
    List.filled_by(30, i => hex(color_on(tab, "#scene", 700.0 + 100.0 * F64(i), 930.0))),
  )
}

test "whatever is ordered, a season that's reloaded at every turn goes just as one that never is" {
  set_time_limit(300s)
  (steady, reloaded) = (start_season(), start_season(browser: "other"))
  var rng = random.new(1)
  for _ in 0..8 {
    keys = some_keys(edit rng) + some_keys(edit rng)
    for tab in [steady, reloaded] {
      for key in ["p"] + keys { tab.press(key) }
    }

    come_back(reloaded)
    wait(500ms)
    expect picture_of(reloaded) == picture_of(steady)
    for tab in [steady, reloaded] { tab.press("p") }
    wait(250ms * rng.between(2, 24))
  }

  for tab in [steady, reloaded] { tab.click("Chart") }
  expect reloaded.screen() == steady.screen()
}
