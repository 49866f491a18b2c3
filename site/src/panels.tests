import test_tabs { BrowserTab, css, wait }
import ./helpers {
  clock, color_on, deep_berg, drag, duties, hex, idle_for, play_to, point_at, press_each,
  resume_season, shallow_berg, start_season, stocks,
}
import ./paint/chart
import ./rules/season_helpers {
  anvil, at, berg_in, cod_ledge, place_at, run_until, seal_bank, season_at, thaw_with, too_much,
}

with test_tabs

// Berg 5 lies here from the start.
const grounded_berg = place_at(1090.0, 1300.0)

// Returns the radio's calls at this time, with the latest first.
fn calls_at(tab: BrowserTab, time: Str) -> List<Text> {
  tab.texts(css(".radio li")).filter_map(call => some(Text(try call.strip_prefix("{time} "))))
}

// The depot is dry, and Puffin has 156 liters.
fn thaw_with_dry_depot() -> BrowserTab {
  tab = resume_season(:thaw, 1, at(7, 30), tows: [(4, place_at(600.0, 1000.0)), (1, anvil)])
  expect stocks(tab)[..2] == ["0 liters", "156 liters"]
  tab
}

test "the ferry's card follows it through a sailing, a wait and a cancellation" {
  tab = start_season()
  expect tab.is_visible("Next sailing 06:00, from Isvik.")
  expect tab.texts(css(".radio li")) == ["02:00 Berg 5 ran aground."]
  tab.click("Fast forward")
  wait(4500ms)
  expect tab.is_visible("Crossing to Nordnes.") and tab.is_visible("The 06:00 left on time.")
  wait(4500ms)
  expect tab.is_visible("Held by bergs 1 and 2. It waits until 12:00.")
  wait(1s)
  expect tab.is_visible("Next sailing 16:00, from Nordnes.")
  expect tab.is_visible("The 11:00 is canceled, with berg 2 in the lane.")
  expect tab.texts(css(".tally li")) == ["1 on time", "0 late", "1 canceled"]
  expect tab.count(css(".pips i")) == 12 and tab.count(css(".pips i[data-verdict]")) == 2
  expect tab.attribute(css(".pips i:nth-child(2)"), "data-verdict") == "canceled"
}

test "putting the two tagged bergs aground, as the page advises, saves that sailing" {
  tab = start_season()
  drag(tab, shallow_berg, seal_bank)
  drag(tab, deep_berg, anvil)
  tab.click("Fast forward")
  wait(9500ms)
  expect tab.is_visible("Berg 1 ran aground.") and tab.is_visible("Berg 2 ran aground.")
  expect tab.texts(css(".tally li")) == ["2 on time", "0 late", "0 canceled"]
}

test "pointing at a berg gives its figures" {
  tab = start_season()
  point_at(tab, deep_berg)

  // 1700 units make a cube of 119 m, and an upright berg draws 1.2 times that.
  expect tab.texts(css(".berg dd")) == ["142 m", "220 m", "1700 units"]
  expect tab.has_text(css(".berg h2"), "m an hour inland")
  expect tab.texts(css(".berg p")) == ["On course to block the 11:00"]
  point_at(tab, grounded_berg)
  expect tab.texts(css(".berg h2")) == ["Berg 5 aground"]
  expect tab.texts(css(".berg dd")) == ["67 m", "40 m", "900 units"]
  expect tab.texts(css(".berg p")) == ["On course to miss the ferry."]
}

test "a berg that's holding the ferry isn't said to miss it, though it will clear the lane in time" {
  tab = start_season()
  idle_for(tab, 9)
  wait(1s)
  tab.press("p")
  expect tab.is_visible("Held by bergs 1 and 2. It waits until 12:00.")
  point_at(tab, place_at(2480.0, 895.0))
  expect tab.has_text(css(".berg h2"), "Berg 1 ")
  expect tab.texts(css(".berg p")) == ["On course to block the 11:00"]
}

test "a berg that's calved aground is reported aground, and marked so on the chart" {
  set_time_limit(120s)
  tab = start_season(seed: 19)
  idle_for(tab, 24)
  expect calls_at(tab, "01:15")
    == ["Berg 14 ran aground.", "The glacier calved berg 14, 114 m deep."]

  idle_for(tab, 6)
  expect tab.texts(css(".radio li")).has("07:02 Berg 14 is afloat again.")
  tab.click("Chart")
  wait(500ms)
  expect hex(color_on(tab, "#chart", 407.0, 1239.0)) == chart.ground_ink
}

test "the tugs' card follows a tug home and through its refill" {
  set_time_limit(120s)
  tab = resume_season(:thaw, 1, 5 * 60, tows: [(1, seal_bank)])
  expect stocks(tab) == ["600 liters", "409 liters", "600 liters"]
  expect tab.is_disabled("Refuel Walrus")
  tab.click("Refuel Puffin")
  tab.press("2")
  expect duties(tab) == ["Running home", "Standing by"] and not tab.is_visible("Refuel Puffin")
  tab.press("p")
  wait(3s)
  expect clock(tab) == "Day 1 of 3 06:00" and duties(tab) == ["Refueling", "Standing by"]
  expect stocks(tab) == ["480 liters", "475 liters", "600 liters"]
  wait(500ms)
  expect duties(tab) == ["Standing by", "Standing by"]
  expect stocks(tab) == ["355 liters", "600 liters", "600 liters"]
}

test "Refuel turns into Hurry for the run home, which is off once it has been pressed" {
  set_time_limit(120s)
  tab = resume_season(:thaw, 1, 5 * 60, tows: [(1, seal_bank)])
  tab.click("Refuel Puffin")
  expect tab.texts(css(".tank button")) == ["Hurry", "Refuel"]
  tab.click("Hurry Puffin")
  expect duties(tab) == ["Hurrying home", "Standing by"] and tab.is_disabled("Hurry Puffin")

  // The keys still work, though the button that had the focus is now disabled.
  tab.press("p")
  wait(1250ms)
  expect clock(tab) == "Day 1 of 3 05:25" and stocks(tab)[1] == "334 liters"
  expect duties(tab)[0] == "Hurrying home" and tab.is_disabled("Hurry Puffin")
  wait(250ms)
  expect duties(tab)[0] == "Refueling" and tab.is_disabled("Refuel Puffin")
  wait(750ms)
  expect duties(tab)[0] == "Standing by" and stocks(tab)[..2] == ["328 liters", "600 liters"]
}

test "a Hurry that will save a sailing changes the berg's card at once, in a pause" {
  set_time_limit(120s)
  tab = resume_season(:thaw, 1, 9 * 60 + 15, tows: [(1, seal_bank), (4, cod_ledge)])
  press_each(tab, "1 2")
  drag(tab, place_at(2585.0, 995.0), anvil)
  point_at(tab, place_at(2585.0, 995.0))
  expect tab.texts(css(".berg p")) == ["On course to block the 11:00"]
  tab.press("1")
  expect tab.texts(css(".berg p")) == ["On course to miss the ferry."]
  expect duties(tab) == ["Hurrying home", "Running home", "Berg 2"]
}

test "the tugs' card says when they're waiting for fuel" {
  set_time_limit(120s)
  tab = resume_season(:thaw, 1, 10 * 60 + 30, tows: too_much)
  expect duties(tab) == ["Waiting for fuel", "Waiting for fuel", "Berg 4", "Berg 3", "Berg 2"]
  expect stocks(tab)[0] == "0 liters" and tab.is_visible("The depot has run dry.")
}

test "a tug that's low on fuel hurries only as far as it can spare, and the card says so" {
  set_time_limit(120s)

  // Puffin has 28 liters for 27 minutes of the way, and Walrus has 16 for 16.
  tab = resume_season(:thaw, 1, 6 * 60 + 10, tows: too_much)
  expect tab.is_disabled("Hurry Walrus")
  press_each(tab, "1 2")
  expect duties(tab)[..2] == ["Hurrying home", "Running home"]
  tab.press("p")
  wait(250ms)
  expect duties(tab)[0] == "Running home" and tab.is_disabled("Hurry Puffin")
  expect stocks(tab)[1..] == ["21 liters", "11 liters"]
}

test "the tugs' card gives a large stock with a comma" {
  expect stocks(resume_season(:surge, 1, 120))[0] == "1,200 liters"
}

test "a Refuel for one tug leaves the other's Hurry alone" {
  set_time_limit(120s)
  tab = resume_season(:thaw, 1, at(5, 0), tows: [(1, seal_bank), (2, anvil)])
  press_each(tab, "1 1 2")
  expect duties(tab) == ["Hurrying home", "Running home"]
  play_to(tab, at(5, 26))
  expect duties(tab) == ["Hurrying home", "Running home"]
  play_to(tab, at(5, 27))
  expect duties(tab) == ["Refueling", "Running home"] and stocks(tab)[1] == "328 liters"
  play_to(tab, at(5, 29))
  expect duties(tab)[1] == "Running home"
  play_to(tab, at(5, 30))
  expect duties(tab)[1] == "Refueling" and stocks(tab)[2] == "377 liters"
}

test "a tow that's over just as its tug turns for home counts as done" {
  set_time_limit(120s)
  tab = resume_season(:thaw, 1, at(5, 59), tows: [(4, place_at(2600.0, 1000.0))])
  expect duties(tab) == ["Standing by", "Towing berg 4"] and stocks(tab)[2] == "33 liters"
  play_to(tab, at(6, 0))
  expect duties(tab) == ["Standing by", "Running home"] and stocks(tab)[2] == "32 liters"
  expect calls_at(tab, "06:00").has("Walrus is low on fuel, and is running home.")
}

test "a tug that comes home to a dry depot with over 100 liters sets out again at once" {
  set_time_limit(120s)
  tab = thaw_with_dry_depot()
  tab.press("1")
  play_to(tab, at(8, 13))
  expect duties(tab)[0] == "Running home"
  play_to(tab, at(8, 14))
  expect duties(tab)[0] == "Fetching berg 1" and stocks(tab)[1] == "112 liters"
}

test "if a Hurry leaves it with less, it waits for midnight" {
  set_time_limit(180s)
  tab = thaw_with_dry_depot()
  press_each(tab, "1 1")
  play_to(tab, at(7, 51))
  expect duties(tab)[0] == "Hurrying home"
  for minute in [at(7, 52), at(16, 0), at(23, 59)] {
    play_to(tab, minute)
    expect duties(tab)[0] == "Waiting for fuel" and stocks(tab)[1] == "90 liters"
  }

  play_to(tab, at(24, 0))
  expect duties(tab)[0] == "Refueling"
}

test "a berg's card warns of its crack, and the split that follows ends its tow" {
  set_time_limit(120s)
  var model = thaw_with([])
  run_until(edit model, it => berg_in(it, 5).is_cracking())
  expect model.minute == at(16, 35)

  warning = "Cracking. It may split or roll."
  tab = resume_season(:thaw, 1, at(16, 34))
  point_at(tab, grounded_berg)
  expect tab.has_text(css(".berg h2"), "Berg 5 ") and not tab.is_visible(warning)
  play_to(tab, at(16, 35))
  expect tab.is_visible(warning)

  play_to(tab, at(19, 30))
  drag(tab, grounded_berg, place_at(1100.0, 1000.0))
  expect duties(tab) == ["Fetching berg 5", "Standing by"]
  play_to(tab, at(19, 35))
  expect calls_at(tab, "19:35")
    == ["The tow of berg 5 is off.", "Berg 5 split into 499 and 213 units."]
  expect duties(tab) == ["Standing by", "Standing by"]
}

test "the radio tells of a berg that comes in from the sea" {
  tab = resume_season(:thaw, 1, at(5, 0))
  expect calls_at(tab, "05:00") == ["Berg 8 came in from the sea, 156 m deep."]
}

test "a berg that the two currents hold almost still is said to be barely drifting" {
  set_time_limit(120s)
  minute = at(24 + 3, 26)
  tab = resume_season(:thaw, 1, minute)
  point_at(tab, berg_in(season_at(:thaw, 1, minute), 2).place)
  expect tab.texts(css(".berg h2")) == ["Berg 2 barely drifting"]
}

test "once the season is over, the ferry's card says where it's tied up" {
  set_time_limit(120s)
  tab = resume_season(:thaw, 1, 72 * 60 - 2)
  tab.press("p")
  wait(500ms)
  tab.click("Fjord")
  expect clock(tab) == "Season over" and tab.is_visible("Tied up at Isvik for the season.")
}
