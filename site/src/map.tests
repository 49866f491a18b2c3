import test_tabs { BrowserTab, wait }
import ./helpers { color_on, hex, start_season }

with test_tabs

test "each band of water is drawn over the ledge that it stands for" {
  tab = start_season()

  // These are 5, 20, 40, 70, 110, 160 and 220 m deep.
  from_the_shore = [470.0, 510.0, 560.0, 630.0, 700.0, 770.0, 1000.0]
  expect from_the_shore.map(y => hex(color_on(tab, "#scenery", 2400.0, y))) == scenery.water_colors
}

fn shown(tab: BrowserTab, x: F64, y: F64) -> Text { hex(color_on(tab, "#scene", x, y)) }

const snow = "#f8fdff"
const funnel = "#d8382b"

test "a shallow berg is drawn drifting out to sea" {
  tab = start_season()
  expect shown(tab, 1080.0, 930.0) == snow and shown(tab, 1415.0, 863.0) != snow
  wait(6s)
  expect shown(tab, 1080.0, 930.0) != snow and shown(tab, 1415.0, 863.0) == snow
}

test "the ferry is drawn crossing at six, and the lane turns red when ice enters it" {
  tab = start_season()
  expect shown(tab, 2300.0, 1548.0) == funnel
  wait(13250ms)
  expect shown(tab, 2300.0, 1025.0) == funnel and color_on(tab, "#scene", 2230.0, 1300.0).g > 240
  wait(14s)
  expect shown(tab, 2300.0, 502.0) == funnel and color_on(tab, "#scene", 2230.0, 1300.0).g < 120
}
