import test_tabs { wait }
import ./helpers { clock, start_season }

with test_tabs

test "an hour takes three seconds, or one at speed, and none passes in a pause" {
  tab = start_season()
  wait(3s)
  expect clock(tab) == "Day 1 of 3 03:00"
  tab.click("Fast forward")
  wait(1s)
  expect clock(tab) == "Day 1 of 3 04:00"
  tab.click("Pause")
  wait(3s)
  expect clock(tab) == "Day 1 of 3 04:00"
}
