import test_tabs { BrowserTab, css, wait }
import ./helpers { hex, point_at, start_season }
import ./rules/season_helpers { place_at }

with test_tabs

const ice = "#a5dcee"
const rock = "#3b3d42"

fn shown(tab: BrowserTab, x: F64, depth: F64) -> Text {
  box = tab.bounding_box(css("#section"))
  hex(tab.color_at(css("#section"), x / 4000.0 * box.width, (depth + 55.0) / 290.0 * box.height))
}

test "each berg is drawn down to its own draft" {
  tab = start_season()
  for (x, draft) in [(1080.0, 25.0), (2980.0, 142.0), (3620.0, 123.0)] {
    expect shown(tab, x, draft - 3.0) == ice
  }

  expect shown(tab, 2980.0, 145.0) != ice and shown(tab, 3620.0, 126.0) != ice
}

test "pointing at a grounded berg shows the ledge that it's on" {
  tab = start_season()
  expect shown(tab, 1010.0, 100.0) != rock and shown(tab, 1010.0, 226.0) == rock
  point_at(tab, place_at(1090.0, 1300.0))
  wait(500ms)
  expect shown(tab, 1180.0, 44.0) == rock and shown(tab, 1180.0, 16.0) != rock
}
