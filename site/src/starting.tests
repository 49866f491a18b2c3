import json
import test_tabs { BrowserTab, open_tab, wait }
import ./helpers {
  blank_tab, clock, deep_berg, diary_of, drag, duties, keep, kept_ice, kept_text, offer_in,
  pause_after, press_each, question, resume_season, start_season,
}
import ./rules/season_helpers { mid_channel }

with test_tabs

// A small window is quicker to draw.
fn small_tab(browser: Str = "tab") -> BrowserTab {
  blank_tab(width: 390, height: 600, browser: browser)
}

// Goes to another of the game's addresses, gives up the season that's offered there, and starts a
// surge.
fn give_up_for_surge(tab: BrowserTab) {
  tab.visit("/?season=surge&ice=42")
  tab.click("Start The surge")
  tab.click("Give it up")
}

// What a page may be doing as it's left.
type Doing = unstarted | running | paused | fast | aiming | charting | in_menu | asking | finished

fn take_up(tab: BrowserTab, doing: Doing) {
  if doing == :finished { keep(tab, diary_of(:thaw, 1, 4318)) }

  tab.visit("/?ice=1")
  if doing == :unstarted { return }
  tab.click(if doing == :finished { "Back to this season" } else { "Start Spring thaw" })
  wait(500ms)
  match doing {
    :unstarted | :running => {}
    :paused | :finished => tab.press("p")
    :fast => tab.press("f")
    :aiming => press_each(tab, "n left")
    :charting => tab.click("Chart")
    :in_menu => tab.click("Menu")
    :asking => for label in ["Menu", "Start Midsummer"] { tab.click(label) }
  }

  wait(500ms)
}

// Returns what a page shows after its menu is closed and after a spell of play, and whether a new
// thaw then has the address's ice.
fn play_on(tab: BrowserTab) -> (List<Text>, Bool) {
  var seen = List<Text>()
  for key in ["escape", "p"] {
    tab.press(key)
    wait(500ms)
    seen.push(tab.screen())
  }

  for label in ["Menu", "Start Spring thaw", "Give it up"] { tab.click(label) }
  (seen, kept_ice(tab) == ("thaw", 1))
}

fn asks_about(tab: BrowserTab, progress: Str) -> Bool {
  tab.is_visible("Starting Midsummer ends the one in progress: {progress}.")
}

// Agrees to give up a season for as long as the page asks, and returns what it was last asked.
fn give_up_all(tab: BrowserTab) -> Text {
  var asked = ""
  for _ in 0..2 {
    if not tab.is_visible(question) { break }
    asked = tab.screen()
    tab.click("Give it up")
    wait(1s)
  }

  asked
}

test "one click on a level doesn't end the season, but agreeing to give it up does" {
  set_time_limit(120s)
  tab = resume_season(:thaw, 1, 30 * 60)
  press_each(tab, "n left left t")
  before = (tab.screen(), kept_text(tab))
  for uses_escape in [false, true] {
    tab.click("Menu")
    tab.click("Start Midsummer")
    expect tab.is_visible(question) and tab.is_focused("Keep it")
    if uses_escape { tab.press("escape") } else { tab.click("Keep it") }
    tab.click("Back to this season")
    expect (tab.screen(), kept_text(tab)) == before
  }

  tab.click("Menu")
  tab.click("Start Midsummer")
  tab.click("Give it up")
  expect clock(tab) == "Day 1 of 5 02:00"
  tab.reload()
  expect offer_in(tab) == "Midsummer, day 1, 02:00"
}

test "an address's ice waits behind a kept season, until its level is started" {
  set_time_limit(120s)
  tab = start_season()
  tab.visit("/?season=surge&ice=42")
  expect offer_in(tab) == "Spring thaw, day 1, 02:00"
  tab.click("Start The surge")
  tab.click("Keep it")
  expect kept_ice(tab) == ("thaw", 1)
  tab.click("Start The surge")
  tab.click("Give it up")
  expect kept_ice(tab) == ("surge", 42) and clock(tab) == "Day 1 of 7 02:00"

  // After that, a new season has new ice.
  tab.click("Menu")
  tab.click("Start The surge")
  tab.click("Give it up")
  expect kept_ice(tab) is some(("surge", seed)) and seed != 42
}

test "no way of starting a season replaces another tab's without asking" {
  set_time_limit(120s)
  finished = resume_season(:thaw, 2, 72 * 60 - 2)
  finished.press("p")
  wait(500ms)
  fresh = blank_tab()
  fresh.visit("/")
  start_season().close()

  finished.click("Try again")
  fresh.press("escape")
  expect finished.is_visible(question) and fresh.is_visible(question)
  fresh.click("Keep it")
  fresh.click("Start Midsummer")
  expect fresh.is_visible(question) and kept_ice(fresh) == ("thaw", 1)
}

test "the question names the kept season, though this tab has another" {
  set_time_limit(120s)
  first = start_season()
  pause_after(first, 10)
  second = small_tab()
  give_up_for_surge(second)
  second.press("f")
  wait(10s)
  second.press("p")
  second.close()

  for label in ["Menu", "Start Midsummer"] { first.click(label) }
  expect asks_about(first, "The surge, day 1, 12:00")
  first.click("Keep it")
  first.reload()
  expect offer_in(first) == "The surge, day 1, 12:00"
}

test "in a browser that stores nothing, the question names this tab's own season" {
  tab = small_tab()
  tab.set_storage_full(true)
  tab.visit("/")
  tab.click("Start Spring thaw")
  pause_after(tab, 10)
  for label in ["Menu", "Start Midsummer"] { tab.click(label) }
  expect asks_about(tab, "Spring thaw, day 1, 02:10")
}

test "however a season is started, the last question names the one that it replaces" {
  set_time_limit(120s)
  (doing, steps) = each(
    (Doing.unstarted, "Start Midsummer"),
    (Doing.paused, "Menu, Start Midsummer"),
    (Doing.finished, "Try again"),
  )

  // Another tab keeps a surge, before the question or while it's open. A frozen tab doesn't hear.
  (is_while_asking, is_heard) = (each(false, true), each(false, true))
  surge = diary_of(:surge, 42, 720)
  tab = small_tab()
  take_up(tab, doing)
  keep(tab, diary_of(:midsummer, 5, 300))
  if not is_while_asking { keep(tab, surge, is_heard: is_heard) }
  for label in steps.split_text(", ") { tab.click(label) }
  if is_while_asking { keep(tab, surge, is_heard: is_heard) }
  expect give_up_all(tab).contains("in progress: The surge, day 1, 12:00.")
  expect not tab.is_visible(question) and kept_ice(tab) != ("surge", 42)
}

test "a tab whose season wouldn't fit in the store asks about the one that's there" {
  tab = small_tab()
  take_up(tab, :paused)
  keep(tab, diary_of(:surge, 42, 720))
  tab.set_storage_full(true)
  tab.press("p")
  wait(500ms)
  for label in ["Menu", "Start Midsummer"] { tab.click(label) }
  expect kept_ice(tab) == ("surge", 42) and asks_about(tab, "The surge, day 1, 12:00")
}

test "one answer gives up a season that's still running in another window" {
  set_time_limit(120s)
  other = start_season()
  tab = small_tab()
  tab.visit("/")
  tab.click("Start Midsummer")
  drag(other, deep_berg, mid_channel)
  wait(1s)
  tab.click("Give it up")
  expect clock(tab) == "Day 1 of 5 02:00"
}

test "Back offers the kept season, paused, and not the one that was given up for it" {
  set_time_limit(120s)
  tab = start_season()
  wait(1s)
  give_up_for_surge(tab)
  press_each(tab, "n left left t")
  wait(5s)
  tab.press("p")
  (time, orders) = (clock(tab), duties(tab))
  expect time == "Day 1 of 7 03:40" and orders != ["Standing by", "Standing by"]

  tab.back()
  wait(5s)
  expect offer_in(tab) == "The surge, day 1, 03:40"
  tab.click("Back to this season")
  wait(1s)
  expect (clock(tab), duties(tab)) == (time, orders)
  expect tab.is_visible("Paused. You can still give orders.")
  expect offer_in(open_tab("/")) == "The surge, day 1, 03:40"
}

test "neither Back nor Forward winds back a season that was played on at another address" {
  set_time_limit(120s)
  tab = start_season()
  wait(1s)
  tab.visit("/?season=midsummer")
  tab.click("Back to this season")
  tab.press("p")
  pause_after(tab, 339)
  expect clock(tab) == "Day 1 of 3 07:59"
  tab.back()
  wait(1s)
  expect offer_in(tab) == "Spring thaw, day 1, 07:59"
  tab.forward()
  wait(1s)
  expect offer_in(tab) == "Spring thaw, day 1, 07:59"
}

test "Back and Forward keep what's kept, and do as a reload does unless the season is over" {
  set_time_limit(120s)
  surge = diary_of(:surge, 42, 200)
  doing = each(Doing.all)
  meanwhile: Text? = each(none, json.encode(surge))

  // So a page that's doing each thing comes back once by Back, and once by Forward.
  is_forward = (Int(doing) % 2 == 0) == (meanwhile is none)
  tab = small_tab()
  if is_forward { tab.visit("/?season=surge") }
  take_up(tab, doing)
  (left, own) = (tab.screen(), kept_text(tab))
  if is_forward { tab.back() } else { tab.visit("/?season=surge") }
  tab.store(:local, "season", meanwhile)
  if is_forward { tab.forward() } else { tab.back() }
  wait(1s)
  expect kept_text(tab) == meanwhile

  if doing == :finished {
    expect tab.screen() == left and clock(tab) == "Season over"
  } else {
    reloaded = small_tab(browser: "other")
    reloaded.store(:local, "season", if meanwhile is none { own } else { meanwhile })
    reloaded.visit("/?ice=1")
    expect tab.screen() == reloaded.screen()
    expect play_on(tab) == play_on(reloaded)
  }
}
