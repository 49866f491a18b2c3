import random { Rng }
import test_tabs { BrowserTab, css, open_blank_tab, open_tab, wait }
import ./helpers {
  blank_tab, click_at, clock, color_on, deep_berg, drag, duties, hex, kept_ice, kept_text, offer_in,
  pause_after, press_each, question, resume_season, shallow_berg, start_season, stocks, third_berg,
}
import ./rules/season_helpers { berg_in, mid_channel, place_at, seal_bank, season_at, three_tows }

with test_tabs

// The game wrote this before there was a Hurry.
const kept_on_the_way_home = `{"level":"thaw","seed":1,"minute":321,"orders":[`
  + `{"stet_version":2,"minute":120,"command":{"tow":[1,{"x":170000,"y":70000}]}},`
  + `{"stet_version":2,"minute":300,"command":{"refuel":"puffin"}}],"has_fuel":true}`

const outdated =
  "Your unfinished season can't be resumed, since it was played before the tugs needed fuel."

fn come_back(tab: BrowserTab) {
  tab.reload()
  tab.click("Back to this season")
}

// Returns the keys for an order, a new goal or a cast-off, for any of the first few bergs. They may
// begin with a Refuel and a Hurry.
fn some_keys(edit rng: Rng) -> List<Text> {
  refuel: List<Text> = if rng.chance(0.3) {
    List.filled(rng.between(1, 2), Text("{rng.between(1, 2)}"))
  } else {
    []
  }

  choice = refuel + List.filled(rng.between(1, 5), Text("n"))
  if rng.chance(0.25) { return choice + ["c", "escape"] }
  arrow = ["left", "right", "up", "down"][rng.below(4)]
  choice + List.filled(rng.between(3, 6), Text(arrow)) + ["t"]
}

// What a paused page says, and the colors of a line of pixels down the middle of its map.
fn picture_of(tab: BrowserTab) -> (Text, List<Text>) {
  (
    tab.screen(),
    List.filled_by(30, i => hex(color_on(tab, "#scene", 700.0 + 100.0 * F64(i), 930.0))),
  )
}

test "after a reload, a season comes back paused, with its orders in their turn" {
  set_time_limit(120s)
  tab = start_season()
  for berg in [shallow_berg, deep_berg, third_berg] { drag(tab, berg, mid_channel) }
  wait(4s)
  tab.press("p")
  expect duties(tab) == ["Towing berg 1", "Towing berg 2", "Berg 3"]

  come_back(tab)
  wait(1s)
  expect clock(tab) == "Day 1 of 3 03:20" and tab.is_visible("Paused. You can still give orders.")
  expect duties(tab) == ["Towing berg 1", "Towing berg 2", "Berg 3"]
}

test "1 sends Puffin home, and a reload on the way changes nothing" {
  set_time_limit(120s)
  tab = resume_season(:thaw, 1, 150, tows: three_tows)
  press_each(tab, "1 p")
  wait(750ms)
  come_back(tab)
  expect clock(tab) == "Day 1 of 3 02:45"
  expect duties(tab) == ["Running home", "Roping berg 2", "Berg 1", "Berg 3"]
  tab.press("p")
  wait(1s)
  expect duties(tab) == ["Fetching berg 1", "Towing berg 2", "Berg 3"]
  expect clock(tab) == "Day 1 of 3 03:05" and stocks(tab)[..2] == ["540 liters", "598 liters"]
}

test "a reload changes nothing for a tug that has just been hurried, or is on its way" {
  set_time_limit(120s)
  tab = resume_season(:thaw, 1, 150, tows: three_tows)
  press_each(tab, "1 1")
  for time in ["02:30", "02:40"] {
    come_back(tab)
    expect clock(tab) == "Day 1 of 3 {time}" and duties(tab)[0] == "Hurrying home"
    expect duties(tab)[1].ends_with("berg 2") and duties(tab)[2..] == ["Berg 1", "Berg 3"]
    tab.press("p")
    wait(500ms)
  }

  // It was full at 02:49.
  expect clock(tab) == "Day 1 of 3 02:50" and duties(tab)[0] == "Fetching berg 1"
  expect stocks(tab)[..2] == ["525 liters", "599 liters"]
}

test "a season that was kept before there was a Hurry resumes, and its tug can be hurried" {
  set_time_limit(120s)
  (hurries, at_05_41, depot) =
    each((false, "368 liters", "355 liters"), (true, "399 liters", "339 liters"))
  tab = blank_tab()
  tab.store(:local, "season", kept_on_the_way_home)
  tab.visit("/")
  expect offer_in(tab) == "Spring thaw, day 1, 05:21"
  tab.click("Back to this season")
  expect duties(tab)[0] == "Running home" and stocks(tab)[1] == "388 liters"
  if hurries { tab.click("Hurry Puffin") }
  tab.press("p")
  wait(1s)
  expect clock(tab) == "Day 1 of 3 05:41" and stocks(tab)[1] == at_05_41
  wait(1500ms)
  expect stocks(tab)[..2] == [depot, "600 liters"]
}

test "a season is kept from its first moment, and so is each order and cast-off in a pause" {
  set_time_limit(120s)
  tab = start_season()
  tab.reload()
  expect offer_in(tab) == "Spring thaw, day 1, 02:00"

  // No key reaches the season from the menu, and Escape goes back to it too.
  press_each(tab, "p n left t escape")
  for berg in [shallow_berg, deep_berg, third_berg] { drag(tab, berg, mid_channel) }
  tab.click("Cast off berg 1")
  come_back(tab)
  wait(1s)
  expect clock(tab) == "Day 1 of 3 02:00" and duties(tab) == ["Fetching berg 3", "Fetching berg 2"]
}

test "opening the page starts no season, whatever is pressed in the menu" {
  tab = open_tab("/")
  press_each(tab, "n left t c")
  tab.reload()
  expect offer_in(tab) is none
}

test "a finished season isn't offered, and its score is kept though it was resumed" {
  set_time_limit(120s)
  tab = resume_season(:thaw, 1, 72 * 60 - 10)
  tab.press("p")
  wait(1s)
  expect clock(tab) == "Season over"
  tab.reload()
  expect offer_in(tab) is none and tab.has_text(css("#about-thaw"), "best")
}

test "a kept season that can't be read is dropped, and the best scores stay" {
  set_time_limit(120s)
  tab = open_blank_tab()
  tab.store(:local, "records", `{"best":{"thaw":{"sailed":9,"on_time":2}}}`)
  tab.visit("/?season=surge&ice=42")
  with_none = tab.screen()
  expect tab.is_visible("3 days, best 9 of 12")
  for garbage in [
    "",
    "\{oops",
    "[1, 2]",
    `{"level":"winter","seed":1,"minute":500}`,
    `{"level":"thaw","seed":1,"minute":4319}`,
    `{"level":"thaw","seed":1,"minute":4319,"has_fuel":true}`,
  ] {
    tab.store(:local, "season", garbage)
    tab.reload()
    expect tab.screen() == with_none
  }

  tab.click("Start The surge")
  tab.reload()
  expect offer_in(tab) == "The surge, day 1, 02:00" and tab.is_visible("3 days, best 9 of 12")
}

test "a season from before the tugs needed fuel isn't offered, and the menu says why until another" {
  set_time_limit(120s)
  tab = open_blank_tab()
  tab.store(:local, "records", `{"best":{"thaw":{"sailed":9,"on_time":2}}}`)
  orders =
    `[{"minute":120,"berg":1,"goal":{"x":170000,"y":70000}},{"minute":130,"berg":1,"goal":null}]`
  tab.store(:local, "season", `{"level":"surge","seed":5,"minute":900,"orders":` + orders + "}")
  tab.visit("/?season=thaw&ice=1")
  tab.reload()
  expect offer_in(tab) is none
    and tab.is_visible(outdated)
    and tab.is_visible("3 days, best 9 of 12")

  tab.click("Start Spring thaw")
  expect not tab.is_visible(question) and kept_ice(tab) == ("thaw", 1)
  tab.click("Menu")
  expect not tab.is_visible(outdated)
  tab.reload()
  expect not tab.is_visible(outdated) and offer_in(tab) == "Spring thaw, day 1, 02:00"
}

test "if the browser stores nothing, the game plays just as it otherwise would" {
  set_time_limit(120s)
  full = blank_tab(browser: "full")
  full.set_storage_full(true)
  full.visit("/?ice=1")
  full.click("Start Spring thaw")
  roomy = start_season()
  for tab in [full, roomy] { drag(tab, deep_berg, mid_channel) }
  wait(3s)
  expect clock(full) == "Day 1 of 3 03:00" and full.screen() == roomy.screen()
  expect kept_text(full) is none
}

test "of two tabs, the one that was played last is kept" {
  set_time_limit(120s)
  first = start_season()
  wait(1s)
  second = blank_tab()
  second.visit("/")
  second.click("Back to this season")
  second.press("p")

  // Both run for a while, and neither disturbs the other.
  drag(second, deep_berg, mid_channel)
  wait(1s)
  first.press("p")
  wait(500ms)
  second.press("p")
  expect clock(first) == "Day 1 of 3 02:40" and duties(first)[1] == "Standing by"
  expect clock(second) == "Day 1 of 3 02:50" and duties(second)[1] == "Fetching berg 2"
  onlooker = open_tab("/")
  expect offer_in(onlooker) == "Spring thaw, day 1, 02:50"

  drag(first, place_at(1187.0, 910.0), mid_channel)
  come_back(second)
  expect clock(second) == "Day 1 of 3 02:40"
    and duties(second) == ["Fetching berg 1", "Standing by"]
}

test "a finished season takes no order, and leaves another tab's season kept" {
  set_time_limit(120s)
  first = resume_season(:thaw, 1, 72 * 60 - 10)
  berg = berg_in(season_at(:thaw, 1, 72 * 60 - 10), 2).place
  drag(first, berg, mid_channel)
  first.press("p")
  wait(1s)
  second = start_season()
  pause_after(second, 256)
  second.close()

  first.click("Fjord")
  card = first.texts(css(".tugs"))
  expect clock(first) == "Season over" and duties(first).has("Fetching berg 2")

  // The pointer tries every button, whether or not it's on.
  for box in first.bounding_boxes(css(".tugs button")) {
    first.point_at(css("html"), box.x + box.width / 2.0, box.y + box.height / 2.0)
    first.pointer_down()
    first.pointer_up()
  }

  drag(first, berg, seal_bank)
  click_at(first, berg)
  press_each(first, "c 1 2 n left t p")
  expect first.texts(css(".tugs")) == card
  expect first.is_disabled("Cast off berg 2")
  first.reload()
  expect offer_in(first) == "Spring thaw, day 1, 06:16"
}

test "whatever is ordered, a season that's reloaded at every turn goes just as one that never is" {
  set_time_limit(600s)
  (steady, reloaded) = (start_season(), start_season(browser: "other"))
  var rng = random.new(1)
  for _ in 0..8 {
    keys = some_keys(edit rng) + some_keys(edit rng)
    for tab in [steady, reloaded] {
      for key in ["p"] + keys { tab.press(key) }
    }

    come_back(reloaded)
    wait(500ms)
    expect picture_of(reloaded) == picture_of(steady)
    for tab in [steady, reloaded] { tab.press("p") }
    wait(250ms * rng.between(2, 24))
  }

  for tab in [steady, reloaded] { tab.click("Chart") }
  expect reloaded.screen() == steady.screen()
}
