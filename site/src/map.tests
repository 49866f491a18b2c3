import test_tabs { open_tab, wait }
import ./helpers { color_on, hex }

with test_tabs

test "each band of water is drawn over the ledge that it stands for" {
  tab = open_tab("/")
  wait(100ms)

  // These are 5, 20, 40, 70, 110, 160 and 220 m deep.
  from_the_shore = [470.0, 510.0, 560.0, 630.0, 700.0, 770.0, 1000.0]
  expect from_the_shore.map(y => hex(color_on(tab, "#scenery", 2400.0, y))) == scenery.water_colors
}
