import test_tabs { css, open_blank_tab, open_tab, wait }
import ./helpers {
  clock, deep_berg, drag, duties, idle_for, press_each, resume_season, start_season,
}
import ./rules/season_helpers { anvil, seal_bank, season_at }
import ./wording

with test_tabs

test "nothing moves until a season is started, and Enter starts the one in the address" {
  tab = open_tab("/?season=surge&ice=7")
  wait(500ms)
  tab.press("enter")
  expect clock(tab) == "Day 1 of 7 02:00" and not tab.is_visible("Keep the ferry running")
}

test "an address that makes no sense gives the first season" {
  tab = open_tab(each("/?season=winter&ice=lots", "/?ice=-9223372036854775808"))
  expect tab.is_visible("Keep the ferry running")
  tab.press("escape")
  expect clock(tab) == "Day 1 of 3 02:00"
}

test "the menu holds a season, which can be gone back to or replaced" {
  tab = start_season()
  drag(tab, deep_berg, anvil)
  wait(1s)
  tab.click("Menu")
  wait(2s)
  tab.click("Back to this season")
  expect clock(tab) == "Day 1 of 3 02:20" and duties(tab)[1] == "Fetching berg 2"

  tab.click("Pause")
  tab.click("Menu")
  tab.click("Start Midsummer")
  tab.click("Give it up")
  wait(3s)
  expect clock(tab) == "Day 1 of 5 03:00" and duties(tab)[1] == "Standing by"
}

test "a season ends on its chart, and its score is kept if it's the best" {
  set_time_limit(180s)
  tab = start_season()
  tab.store(:local, "records", `{"best":{"thaw":{"sailed":2,"on_time":2}}}`)
  idle_for(tab, 71)

  model = season_at(:thaw, 1, 72 * 60)
  ran = model.ferry.log.count(it => it.outcome is :sailed(_))
  on_time = model.ferry.log.count(it => it.outcome == :sailed(it.due))
  expect 2 < on_time < ran < 8
  expect tab.is_visible("{ran} of 12 sailings ran, {on_time} of them on time.")
  expect tab.is_visible("No fuel was burned.")
  expect clock(tab) == "Season over" and tab.is_visible("The ice had its way")
  account = [model.ice.received, model.ice.melted, model.ice.gone_to_sea, model.ice.in_fjord()]
  expect tab.texts(css(".account dd")) == account.map(units => units.with_commas())
  expect tab.attribute("A link to the same ice", "href") == "?season=thaw&ice=1"

  tab.resize(390, 800)
  tab.scroll_by(css("td", text: "Day 1, 06:00"), 0, 2000)
  wait(500ms)
  expect tab.is_visible("Day 3, 21:00") and tab.bounding_box(css(".sailings")).height > 400.0

  tab.click("Try again")
  expect clock(tab) == "Day 1 of 3 02:00"
  expect tab.texts(css(".radio li")) == ["02:00 Berg 5 ran aground."]
  wait(3s)
  expect tab.texts(css(".radio span")).first() == wording.report(model.logbook.entries[1].event)
  tab.reload()
  expect tab.texts(css(".levels span[id]")) == ["3 days, best {ran} of 12", "5 days", "7 days"]
}

test "the result gives the fuel burned, and that's kept with the score" {
  set_time_limit(120s)
  tab = resume_season(:thaw, 1, 72 * 60 - 2, tows: [(1, seal_bank)])
  tab.press("p")
  wait(500ms)
  expect tab.is_visible("The tugs burned 191 liters of fuel.")
  expect tab.stored(:local, "records") is some(kept) and kept.contains(`"fuel":191`)
}

test "what a Hurry burns counts in the result and the score" {
  set_time_limit(180s)
  tab = resume_season(:thaw, 1, 70 * 60, tows: [(1, seal_bank)])
  press_each(tab, "1 1 p")
  idle_for(tab, 3)
  expect tab.is_visible("The tugs burned 272 liters of fuel.")
  expect tab.stored(:local, "records") is some(kept) and kept.contains(`"fuel":272`)
}

test "the menu gives each level the stars of its best score" {
  tab = open_blank_tab()
  best = `"thaw":{"sailed":12,"on_time":12},"midsummer":{"sailed":16,"on_time":16},`
    + `"surge":{"sailed":18,"on_time":18}`
  tab.store(:local, "records", `{"best":{` + best + "}}")
  tab.visit("/")
  expect tab.texts(css(".levels span[id]"))
    == ["3 days, best 12 of 12", "5 days, best 16 of 20", "7 days, best 18 of 28"]
  for (level, stars) in [(1, 3), (2, 2), (3, 0)] {
    rating = ".levels button:nth-child({level}) .stars"
    expect tab.attribute(css(rating), "aria-label") == "{stars} of 3 stars"
    expect tab.count(css("{rating} .unearned")) == 3 - stars
  }
}
