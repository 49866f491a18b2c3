import test_tabs { css, wait }
import ./helpers {
  clock, color_on, deep_berg, drag, duties, hex, idle_for, point_at, press_each, resume_season,
  shallow_berg, start_season, stocks,
}
import ./paint/chart
import ./rules/season_helpers { anvil, cod_ledge, place_at, seal_bank, too_much }

with test_tabs

test "the ferry's card follows it through a sailing, a wait and a cancellation" {
  tab = start_season()
  expect tab.is_visible("Next sailing 06:00, from Isvik.")
  expect tab.texts(css(".radio li")) == ["02:00 Berg 5 ran aground."]
  tab.click("Fast forward")
  wait(4500ms)
  expect tab.is_visible("Crossing to Nordnes.") and tab.is_visible("The 06:00 left on time.")
  wait(4500ms)
  expect tab.is_visible("Held by bergs 1 and 2. It waits until 12:00.")
  wait(1s)
  expect tab.is_visible("Next sailing 16:00, from Nordnes.")
  expect tab.is_visible("The 11:00 is canceled, with berg 2 in the lane.")
  expect tab.texts(css(".tally li")) == ["1 on time", "0 late", "1 canceled"]
  expect tab.count(css(".pips i")) == 12 and tab.count(css(".pips i[data-verdict]")) == 2
  expect tab.attribute(css(".pips i:nth-child(2)"), "data-verdict") == "canceled"
}

test "putting the two tagged bergs aground, as the page advises, saves that sailing" {
  tab = start_season()
  drag(tab, shallow_berg, seal_bank)
  drag(tab, deep_berg, anvil)
  tab.click("Fast forward")
  wait(9500ms)
  expect tab.is_visible("Berg 1 ran aground.") and tab.is_visible("Berg 2 ran aground.")
  expect tab.texts(css(".tally li")) == ["2 on time", "0 late", "0 canceled"]
}

test "pointing at a berg gives its figures" {
  tab = start_season()
  point_at(tab, deep_berg)

  // 1700 units make a cube of 119 m, and an upright berg draws 1.2 times that.
  expect tab.texts(css(".berg dd")) == ["142 m", "220 m", "1700 units"]
  expect tab.has_text(css(".berg h2"), "m an hour inland")
  expect tab.texts(css(".berg p")) == ["On course to block the 11:00"]
  point_at(tab, place_at(1090.0, 1300.0))
  expect tab.texts(css(".berg h2")) == ["Berg 5 aground"]
  expect tab.texts(css(".berg dd")) == ["67 m", "40 m", "900 units"]
  expect tab.texts(css(".berg p")) == ["On course to miss the ferry."]
}

test "a berg that's holding the ferry isn't said to miss it, though it will clear the lane in time" {
  tab = start_season()
  idle_for(tab, 9)
  wait(1s)
  tab.press("p")
  expect tab.is_visible("Held by bergs 1 and 2. It waits until 12:00.")
  point_at(tab, place_at(2480.0, 895.0))
  expect tab.has_text(css(".berg h2"), "Berg 1 ")
  expect tab.texts(css(".berg p")) == ["On course to block the 11:00"]
}

test "a berg that's calved aground is reported aground, and marked so on the chart" {
  set_time_limit(120s)
  tab = start_season(seed: 19)
  idle_for(tab, 24)
  expect tab.texts(css(".radio li")).filter(call => call.starts_with("01:15"))
    == ["01:15 Berg 14 ran aground.", "01:15 The glacier calved berg 14, 114 m deep."]

  idle_for(tab, 6)
  expect tab.texts(css(".radio li")).has("07:02 Berg 14 is afloat again.")
  tab.click("Chart")
  wait(500ms)
  expect hex(color_on(tab, "#chart", 407.0, 1239.0)) == chart.ground_ink
}

test "the tugs' card follows a tug home and through its refill" {
  set_time_limit(120s)
  tab = resume_season(:thaw, 1, 5 * 60, tows: [(1, seal_bank)])
  expect stocks(tab) == ["600 liters", "409 liters", "600 liters"]
  expect tab.is_disabled("Refuel Walrus")
  tab.click("Refuel Puffin")
  tab.press("2")
  expect duties(tab) == ["Running home", "Standing by"] and not tab.is_visible("Refuel Puffin")
  tab.press("p")
  wait(3s)
  expect clock(tab) == "Day 1 of 3 06:00" and duties(tab) == ["Refueling", "Standing by"]
  expect stocks(tab) == ["480 liters", "475 liters", "600 liters"]
  wait(500ms)
  expect duties(tab) == ["Standing by", "Standing by"]
  expect stocks(tab) == ["355 liters", "600 liters", "600 liters"]
}

test "Refuel turns into Hurry for the run home, which is off once it has been pressed" {
  set_time_limit(120s)
  tab = resume_season(:thaw, 1, 5 * 60, tows: [(1, seal_bank)])
  tab.click("Refuel Puffin")
  expect tab.texts(css(".tank button")) == ["Hurry", "Refuel"]
  tab.click("Hurry Puffin")
  expect duties(tab) == ["Hurrying home", "Standing by"] and tab.is_disabled("Hurry Puffin")

  // The keys still work, though the button that had the focus is now disabled.
  tab.press("p")
  wait(1250ms)
  expect clock(tab) == "Day 1 of 3 05:25" and stocks(tab)[1] == "334 liters"
  expect duties(tab)[0] == "Hurrying home" and tab.is_disabled("Hurry Puffin")
  wait(250ms)
  expect duties(tab)[0] == "Refueling" and tab.is_disabled("Refuel Puffin")
  wait(750ms)
  expect duties(tab)[0] == "Standing by" and stocks(tab)[..2] == ["328 liters", "600 liters"]
}

test "a Hurry that will save a sailing changes the berg's card at once, in a pause" {
  set_time_limit(120s)
  tab = resume_season(:thaw, 1, 9 * 60 + 15, tows: [(1, seal_bank), (4, cod_ledge)])
  press_each(tab, "1 2")
  drag(tab, place_at(2585.0, 995.0), anvil)
  point_at(tab, place_at(2585.0, 995.0))
  expect tab.texts(css(".berg p")) == ["On course to block the 11:00"]
  tab.press("1")
  expect tab.texts(css(".berg p")) == ["On course to miss the ferry."]
  expect duties(tab) == ["Hurrying home", "Running home", "Berg 2"]
}

test "the tugs' card says when they're waiting for fuel" {
  set_time_limit(120s)
  tab = resume_season(:thaw, 1, 10 * 60 + 30, tows: too_much)
  expect duties(tab) == ["Waiting for fuel", "Waiting for fuel", "Berg 4", "Berg 3", "Berg 2"]
  expect stocks(tab)[0] == "0 liters" and tab.is_visible("The depot has run dry.")
}

test "a tug that's low on fuel hurries only as far as it can spare, and the card says so" {
  set_time_limit(120s)

  // Puffin has 28 liters for 27 minutes of the way, and Walrus has 16 for 16.
  tab = resume_season(:thaw, 1, 6 * 60 + 10, tows: too_much)
  expect tab.is_disabled("Hurry Walrus")
  press_each(tab, "1 2")
  expect duties(tab)[..2] == ["Hurrying home", "Running home"]
  tab.press("p")
  wait(250ms)
  expect duties(tab)[0] == "Running home" and tab.is_disabled("Hurry Puffin")
  expect stocks(tab)[1..] == ["21 liters", "11 liters"]
}

test "the tugs' card gives a large stock with a comma" {
  expect stocks(resume_season(:surge, 1, 120))[0] == "1,200 liters"
}
