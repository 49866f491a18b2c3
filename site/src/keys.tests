import test_tabs { BrowserTab, css, wait }
import ./helpers {
  click_at, clock, duties, hex, idle_for, kept_text, pixel_of, point_at, press_each, resume_season,
  shallow_berg, start_season, windows,
}
import ./rules/season_helpers { anvil, place_at, seal_bank }

with test_tabs

test "P pauses and F speeds up" {
  tab = start_season()
  press_each(tab, "f p")
  wait(1s)
  expect tab.is_visible("Paused. You can still give orders.")
  tab.press("p")
  wait(1s)
  expect clock(tab) == "Day 1 of 3 03:00"
}

test "a berg can be put aground by the keys alone, even after a visit to the tabs" {
  tab = start_season()
  tab.click("Fjord")
  press_each(tab, "n n t")
  expect duties(tab) == ["Standing by", "Standing by"]
  press_each(tab, "right down down down down down down t")
  expect duties(tab) == ["Standing by", "Fetching berg 2"]
  idle_for(tab, 2)
  expect tab.is_visible("Berg 2 ran aground.")
}

test "N goes round all the bergs, and C casts one off" {
  tab = start_season()
  press_each(tab, "n n n n n n n")
  expect tab.has_text(css(".berg h2"), "Berg 1 ")
  press_each(tab, "left t")
  expect duties(tab)[0] == "Fetching berg 1"
  click_at(tab, shallow_berg)
  tab.press("c")
  expect duties(tab)[0] == "Standing by"
}

test "a held N repeats, and so does a held arrow" {
  (held, pressed) = (start_season(), start_season(browser: "other"))
  for key in ["n", "left"] {
    held.key_down(key)
    for _ in 0..2 { held.key_repeat(key) }
    held.key_up(key)
    for _ in 0..3 { pressed.press(key) }
  }

  for tab in [held, pressed] { tab.press("t") }
  expect duties(held).has("Fetching berg 3")
  expect kept_text(held) == kept_text(pressed)
}

test "2 sends Walrus home, and holding it down doesn't send it back again" {
  set_time_limit(120s)
  tab = resume_season(:thaw, 1, 125, tows: [(1, seal_bank), (2, anvil)])
  tab.press("p")
  tab.key_down("2")
  expect duties(tab) == ["Fetching berg 1", "Running home", "Berg 2"]
  wait(1s)
  tab.key_repeat("2")
  expect duties(tab) == ["Fetching berg 1", "Fetching berg 2"]
}

test "a second press of 1 hurries Puffin, but holding it down doesn't, and a third does nothing" {
  set_time_limit(120s)
  tab = resume_season(:thaw, 1, 5 * 60, tows: [(1, seal_bank)])
  tab.key_down("1")
  for _ in 0..3 { tab.key_repeat("1") }
  tab.key_up("1")
  expect duties(tab)[0] == "Running home" and not tab.is_disabled("Hurry Puffin")
  tab.press("1")
  expect duties(tab) == ["Hurrying home", "Standing by"]
  before = (tab.screen(), kept_text(tab))
  tab.press("1")
  expect (tab.screen(), kept_text(tab)) == before
}

test "holding Enter on Refuel doesn't go on to press Hurry" {
  set_time_limit(120s)
  tab = resume_season(:thaw, 1, 5 * 60, tows: [(1, seal_bank)])
  tab.focus("Refuel Puffin")
  tab.key_down("enter")
  tab.key_repeat("enter")
  tab.key_up("enter")
  expect duties(tab)[0] == "Running home"
  tab.press("enter")
  expect duties(tab)[0] == "Hurrying home"
}

test "the menu's list of keys mentions Hurry" {
  tab = start_season()
  tab.click("Menu")
  tab.click("Keys")
  expect tab.is_visible("Refuel or Hurry Puffin") and tab.is_visible("Refuel or Hurry Walrus")
}

test "Escape abandons a drag" {
  tab = start_season()
  point_at(tab, shallow_berg)
  tab.pointer_down()
  point_at(tab, seal_bank)
  tab.press("escape")
  tab.pointer_up()
  expect duties(tab) == ["Standing by", "Standing by"]
}

test "a chosen berg that goes to sea can no longer be ordered about" {
  tab = start_season()
  click_at(tab, place_at(2640.0, 720.0))
  expect tab.has_text(css(".berg h2"), "Berg 6 ")
  idle_for(tab, 14)
  expect tab.is_visible("Drag a berg to tow it")
  press_each(tab, "left t")
  expect duties(tab) == ["Standing by", "Standing by"]
}

test "where the map stands on end, Down aims down it and toward the sea" {
  tab = start_season(width: 390)
  press_each(tab, "p n down down down down down t p")
  wait(5s)
  tab.press("p")

  // Berg 1 began at (1080, 930), so the aim was 300 m further along the channel.
  point_at(tab, place_at(1420.0, 910.0))
  expect tab.has_text(css(".berg h2"), "Berg 1 ") and duties(tab)[0] == "Standing by"
}

// An aim is marked by a white ring, 3 pixels from its middle.
fn has_aim_at(tab: BrowserTab, x: F64, y: F64) -> Bool {
  wait(250ms)
  [(3.0, 0.0), (-3.0, 0.0), (0.0, 3.0), (0.0, -3.0)].any(
    ((right, down)) => hex(tab.color_at(css("#scene"), x + right, y + down)) == "#ffffff"
  )
}

test "in a window of any shape, each arrow moves the aim the way that it points" {
  set_time_limit(120s)
  tab = start_season()
  tab.press("p")
  for (width, height) in windows {
    tab.resize(width, height)
    wait(250ms)
    box = tab.bounding_box(css("#scene"))
    (x, y) = pixel_of(tab, "#scene", 1080.0, 930.0)

    // Four steps are 240 m.
    reach = 240.0 / 4000.0 * max(box.width, box.height)
    for (arrow, right, down) in [
      ("left", -1.0, 0.0), ("right", 1.0, 0.0), ("up", 0.0, -1.0), ("down", 0.0, 1.0),
    ] {
      press_each(tab, "escape n {arrow} {arrow} {arrow} {arrow}")
      expect has_aim_at(tab, x + right * reach, y + down * reach)
    }
  }
}

fn switches(tab: BrowserTab) -> List<Text?> {
  ["Pause", "Fast forward"].map(button => tab.attribute(button, "aria-pressed"))
}

test "however long a key is held, it throws a switch once at most" {
  set_time_limit(120s)
  tab = start_season()
  for command in all {
    before = switches(tab)
    tab.key_down(command.keys)
    pressed = switches(tab)
    expect (pressed != before) == (command.id is :pause | :fast_forward)
    for _ in 0..3 {
      tab.key_repeat(command.keys)
      expect switches(tab) == pressed
    }

    tab.key_up(command.keys)
  }
}

test "once the season is over, no key changes anything" {
  set_time_limit(180s)
  tab = start_season()
  idle_for(tab, 71)
  tab.click("Fjord")
  tab.focus("Menu")
  expect clock(tab) == "Season over"
  before = (tab.screen(), switches(tab))
  for command in all {
    tab.press(command.keys)
    expect (tab.screen(), switches(tab)) == before
  }
}

test "N comes first to the bergs that will stop the next sailing, at whatever minute of its wait" {
  tab = resume_season(:thaw, 44, 61 * 60)
  expect clock(tab) == "Day 3 of 3 13:00"
  for id in [13, 30] {
    tab.press("n")
    expect tab.has_text(css(".berg h2"), "Berg {id} ")
    expect tab.texts(css(".berg p"))[0] == "On course to block the 16:00"
  }
}
