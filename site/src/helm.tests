import test_tabs { BrowserTab, css, wait }
import ./helpers {
  click_at, clock, color_on, deep_berg, drag, duties, kept_diary, point_at, resume_season,
  shallow_berg, slide_to, start_season, tap_at, touch,
}
import ./rules/season { Season }
import ./rules/season_helpers { anvil, berg_in, mid_channel, place_at, seal_bank, season_at }
import ./rules/supply { Level }

with test_tabs

const idle: List<Text> = ["Standing by", "Standing by"]

test "dragging a berg sends the nearer tug, which ropes it, tows it and stands by" {
  tab = start_season()
  drag(tab, deep_berg, anvil)
  expect duties(tab) == ["Standing by", "Fetching berg 2"]
  wait(2250ms)
  expect duties(tab) == ["Standing by", "Roping berg 2"]
  wait(1s)
  expect duties(tab) == ["Standing by", "Towing berg 2"]
  wait(3s)
  expect duties(tab) == idle
}

test "a click on a berg and one on the water do the same, and a further click does nothing" {
  tab = start_season()
  click_at(tab, shallow_berg)
  expect duties(tab) == idle
  click_at(tab, seal_bank)
  expect duties(tab) == ["Fetching berg 1", "Standing by"]
  tab.click("Cast off berg 1")
  click_at(tab, seal_bank)
  expect duties(tab) == idle
}

test "a third order waits its turn, and casting off frees a tug for it" {
  tab = start_season()
  tab.click("Pause")
  for berg in [shallow_berg, shallow_berg, deep_berg, place_at(3620.0, 1180.0)] {
    drag(tab, berg, seal_bank)
  }

  expect duties(tab) == ["Fetching berg 1", "Fetching berg 2", "Berg 4"]
  tab.click("Cast off berg 1")
  expect duties(tab) == ["Fetching berg 4", "Fetching berg 2"]
}

test "a drag that ends off the map, or back on its berg, orders nothing" {
  tab = start_season()
  point_at(tab, shallow_berg)
  tab.pointer_down()
  point_at(tab, seal_bank)
  point_at(tab, place_at(1080.0, each(-100.0, 930.0)))
  tab.pointer_up()
  click_at(tab, seal_bank)
  expect duties(tab) == idle
}

test "a press that's held still orders nothing, though the berg drifts out from under it" {
  tab = start_season()
  point_at(tab, shallow_berg)
  tab.pointer_down()
  wait(4s)
  tab.pointer_up()
  expect duties(tab) == idle
}

test "choosing a berg shades just the water that's too shallow for it, until it's clicked again" {
  tab = start_season()
  tab.click("Pause")
  wait(500ms)
  (shallower, deeper) =
    (color_on(tab, "#scene", 2440.0, 700.0), color_on(tab, "#scene", 2440.0, 775.0))
  click_at(tab, deep_berg)
  wait(500ms)

  // It draws 142 m, and these are on the ledges of 110 m and 160 m.
  expect color_on(tab, "#scene", 2440.0, 700.0) != shallower
    and color_on(tab, "#scene", 2440.0, 775.0) == deeper
  click_at(tab, deep_berg)
  wait(500ms)
  expect color_on(tab, "#scene", 2440.0, 700.0) == shallower
}

test "time runs at a quarter speed while a tow is aimed" {
  tab = start_season()
  click_at(tab, shallow_berg)
  point_at(tab, seal_bank)
  wait(4s)
  expect clock(tab) == "Day 1 of 3 02:20"
}

test "a second finger doesn't disturb a drag" {
  tab = start_season()
  touch(tab, shallow_berg)
  touch(tab, deep_berg, finger: 2)
  tab.finger_up(finger: 2)
  slide_to(tab, seal_bank)
  expect duties(tab) == ["Fetching berg 1", "Standing by"]
}

fn slide(tab: BrowserTab, from: Point, to: Point) {
  touch(tab, from)
  slide_to(tab, to)
}

// Returns the number of the berg that has the card beside the map.
fn berg_shown(tab: BrowserTab) -> Int? { tab.texts(css(".berg h2"))[0].words().list()[1].to_int() }

// On day 3 at 12:40 of this thaw, bergs 9 and 33 are both here, and berg 11's edge reaches it.
fn thaw_with_twins() -> BrowserTab { resume_season(:thaw, 37, 60 * 60 + 40) }
const twins = place_at(1665.0, 781.0)

test "of two bergs on one spot, a second drag takes the one that has no order" {
  set_time_limit(120s)
  tab = thaw_with_twins()
  for _ in 0..2 { drag(tab, twins, place_at(1700.0, 600.0)) }
  expect duties(tab) == ["Fetching berg 9", "Fetching berg 33"]
}

test "clicks go through the bergs under the pointer and let go, and a drag takes the chosen one" {
  set_time_limit(120s)
  tab = thaw_with_twins()
  in_turn: List<Int?> = [9, 33, 11, none, 9, 33]
  for berg in in_turn {
    click_at(tab, twins)
    expect berg_shown(tab) == berg
  }

  drag(tab, twins, place_at(1700.0, 600.0))
  expect duties(tab) == ["Fetching berg 33", "Standing by"]
}

test "clicks still reach a berg that has an order, after its twin that has none" {
  set_time_limit(120s)
  tab = thaw_with_twins()
  drag(tab, twins, place_at(1700.0, 600.0))
  expect duties(tab) == ["Fetching berg 9", "Standing by"]
  in_turn: List<Int?> = [33, 9, 11, none]
  for berg in in_turn {
    click_at(tab, twins)
    expect berg_shown(tab) == berg
  }
}

test "a first click takes the nearest berg, though one that's chosen reaches there too" {
  set_time_limit(120s)
  tab = thaw_with_twins()
  click_at(tab, berg_in(season_at(:thaw, 37, 60 * 60 + 40), 11).place)
  expect berg_shown(tab) == 11
  click_at(tab, twins)
  expect berg_shown(tab) == 9

  // A drag takes the chosen berg even where another is nearer.
  for _ in 0..2 { click_at(tab, twins) }
  drag(tab, twins, place_at(1700.0, 600.0))
  expect duties(tab) == ["Fetching berg 11", "Standing by"]
}

test "on a phone, a second tap chooses the berg underneath, and a drag then orders it" {
  set_time_limit(120s)
  tab = resume_season(:surge, 9, 49 * 60 + 20, width: 390)
  for berg in [10, 43] {
    tap_at(tab, place_at(1597.0, 744.0))
    expect berg_shown(tab) == berg
  }

  slide(tab, place_at(1597.0, 744.0), mid_channel)
  expect duties(tab) == ["Fetching berg 43", "Standing by"]
}

// Leaves one season after another alone, until two bergs lie on the very same spot.
fn season_with_a_pile(level: Level) -> Season {
  for seed in 100..200 {
    var model = Season(level, seed)
    while not model.is_over() {
      if Set.of(model.ice.bergs.map(berg => berg.place)).size < model.ice.bergs.size {
        return model
      }

      model.pass_minute()
    }
  }

  panic("none of them has a pile")
}

fn last_towed(tab: BrowserTab) -> Int? {
  if (try kept_diary(tab)).orders.last()?.command is some(:tow(berg, _)) { berg } else { none }
}

const far_from_ice = place_at(2000.0, 100.0)

test "every berg in a crowded fjord can be given an order by mouse alone, and by finger alone" {
  set_time_limit(300s)
  (model, is_by_finger) = (season_with_a_pile(each(Level.all)), each(false, true))
  width = if is_by_finger { 390 } else { 1024 }
  tab = resume_season(model.level, model.seed, model.minute, width: width)
  for berg in model.ice.bergs {
    place = berg.place
    for _ in model.ice.bergs {
      if is_by_finger { tap_at(tab, place) } else { click_at(tab, place) }
      if berg_shown(tab) == berg.id { break }
    }

    if is_by_finger { slide(tab, place, far_from_ice) } else { drag(tab, place, far_from_ice) }
    expect last_towed(tab) == berg.id
  }
}
