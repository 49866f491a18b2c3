import test_tabs { BoundingBox, BrowserTab, css, wait }
import ./helpers {
  blank_tab, click_at, color_on, deep_berg, hex, idle_for, pixel_of, point_at, resume_season,
  start_season, windows,
}
import ./paint/boats
import ./paint/labels { Label }
import ./rules/forecast { Lookout }
import ./rules/season_helpers { anvil, long_tows, place_at, seal_bank, season_at }
import ./rules/tug { Name }

with test_tabs

test "each band of water is drawn over the ledge that it stands for" {
  tab = start_season()

  // These are 5, 20, 40, 70, 110, 160 and 220 m deep.
  from_the_shore = [470.0, 510.0, 560.0, 630.0, 700.0, 770.0, 1000.0]
  expect from_the_shore.map(y => hex(color_on(tab, "#scenery", 2400.0, y))) == scenery.water_colors
}

fn shown(tab: BrowserTab, x: F64, y: F64) -> Text { hex(color_on(tab, "#scene", x, y)) }

const snow = "#f8fdff"
const funnel = "#d8382b"

test "a shallow berg is drawn drifting out to sea" {
  tab = start_season()
  expect shown(tab, 1080.0, 930.0) == snow and shown(tab, 1415.0, 863.0) != snow
  wait(6s)
  expect shown(tab, 1080.0, 930.0) != snow and shown(tab, 1415.0, 863.0) == snow
}

test "the ferry is drawn crossing at six, and the lane turns red when ice enters it" {
  set_time_limit(120s)
  tab = start_season()
  expect shown(tab, 2300.0, 1548.0) == funnel
  wait(13250ms)
  expect shown(tab, 2300.0, 1025.0) == funnel and color_on(tab, "#scene", 2230.0, 1300.0).g > 240
  wait(14s)
  expect shown(tab, 2300.0, 502.0) == funnel and color_on(tab, "#scene", 2230.0, 1300.0).g < 120
}

// At this size of window a pixel is 4.15 m. A tag is 16 pixels high, and this looks at the strip
// above its words.
fn tag_color(tab: BrowserTab, x: F64, y: F64, pixels_above: F64) -> Text {
  wait(250ms)
  shown(tab, x, y - (pixels_above + 7.0) * 4.15)
}

test "a berg is tagged if it will block a sailing, until a tow that prevents it is ordered" {
  tab = start_season()
  tab.press("p")

  // These are the north edges of bergs 1, 2 and 4.
  expect tag_color(tab, 1080.0, 848.0, 12.0) == scene.warning_color
  expect tag_color(tab, 2980.0, 866.0, 12.0) == scene.warning_color
  expect tag_color(tab, 3620.0, 1124.0, 12.0) != scene.warning_color
  click_at(tab, deep_berg)
  click_at(tab, anvil)
  expect tag_color(tab, 2980.0, 866.0, 12.0) != scene.warning_color
}

test "the ice behind the menu has its tags before any season has begun" {
  tab = blank_tab()
  tab.visit("/?ice=1")
  expect tag_color(tab, 1080.0, 848.0, 12.0) == scene.warning_color
}

test "the tag on an aim tells a tow that blocks a sailing from one that grounds or misses" {
  tab = start_season()
  tab.press("p")
  click_at(tab, deep_berg)
  for (x, y, color) in [
    (2650.0, 1000.0, "#ffc247"), (2950.0, 1400.0, "#f3dfa8"), (3600.0, 950.0, "#8ff0d8"),
  ] {
    point_at(tab, place_at(x, y))
    expect tag_color(tab, x, y - 64.0, 22.0 + 17.0) == color
    expect tag_color(tab, x, y - 64.0, 22.0) == aim_tag.burn_color
  }
}

test "an aim that would wait for fuel has a line that warns of it" {
  tab = resume_season(:thaw, 1, 120, tows: long_tows)
  click_at(tab, deep_berg)
  point_at(tab, anvil)
  expect [2.0, 1.0, 0.0].map(line => tag_color(tab, 2950.0, 1340.0 - 64.0, 22.0 + 17.0 * line))
    == [scene.warning_color, aim_tag.burn_color, aim_tag.shortage_color]
}

test "a berg that's holding the ferry keeps its tag, and no aim for it says that it misses" {
  tab = start_season()
  idle_for(tab, 9)
  wait(1s)
  tab.press("p")

  // Berg 1 has a radius of 79 m, and is about to drift clear.
  expect tag_color(tab, 2484.0, 895.0 - 79.0, 12.0) == scene.danger_color
  click_at(tab, place_at(2484.0, 895.0))
  point_at(tab, place_at(3000.0, 700.0))
  expect tag_color(tab, 3000.0, 700.0 - 79.0, 22.0 + 17.0) == scene.warning_color
}

// Whether the map has a pill here, with a light number on dark, and dark words on its color.
fn has_tag(tab: BrowserTab, label: Label) -> Bool {
  (left, top, width) = (F64(label.box.left), F64(label.box.top), label.box.width)
  across =
    List.filled_by(width - 6, i => tab.color_at(css("#scene"), left + 3.5 + F64(i), top + 8.5))
  (number, words) = (across[..8], across[across.size - 30..])
  hex(tab.color_at(css("#scene"), left + F64(width) - 15.0, top + 1.5)) == label.color
    and number.any(color => hex(color) == "#14202a")
    and number.any(color => color.b > 180)
    and words.any(color => hex(color) == label.color)
    and words.any(color => color.r < 100)
}

test "in a crowd, each tag is drawn whole in its own place, and clear of the notice of a pause" {
  set_time_limit(180s)
  (minute, width) = (82 * 60 + 20, each(390, 1280))
  tab = resume_season(:surge, 2, minute, width: width)
  model = season_at(:surge, 2, minute)

  (map, notice) = (tab.bounding_box(css("#scene")), tab.bounding_box(css(".paused")))
  size = (Size(map.width.to_int_clamped()), Size(map.height.to_int_clamped()))
  tags = Labels(size, model, Lookout(model), none, F64(minute)).all.filter(it => it.words.has(':'))
  expect tags.size >= 4
  for tag in tags {
    (x, y) = (map.x + F64(tag.box.left), map.y + F64(tag.box.top))
    expect has_tag(tab, tag)
    expect not notice.overlaps(BoundingBox { x, y, width: F64(tag.box.width), height: 16.0 })
  }
}

// Returns how many of the 26 pixels in a tug's gauge are filled. It's just above a tug at this
// place.
fn gauge_at(tab: BrowserTab, tug: Name, x: F64, y: F64) -> Int {
  (across, down) = pixel_of(tab, "#scene", x, y)
  box = tab.bounding_box(css("#scene"))
  middle = down - 44.0 / 4000.0 * max(box.width, box.height) - 9.5
  row = List.filled_by(26, i => tab.color_at(css("#scene"), across.round() - 12.5 + F64(i), middle))
  row.count(color => hex(color) == boats.color_of(tug))
}

test "each tug has a gauge of its fuel, which is just as large on a phone" {
  set_time_limit(180s)
  tab = resume_season(:thaw, 1, 5 * 60, width: each(390, 1280), tows: [(1, seal_bank)])
  tab.press("1")
  tab.press("p")
  wait(2750ms)
  tab.press("p")
  wait(250ms)

  // At 05:55 Puffin has 375 liters.
  expect gauge_at(tab, :puffin, 2100.0, 1520.0) == 16
    and gauge_at(tab, :walrus, 2500.0, 1520.0) == 26
}

test "each berth is ringed in its tug's color, while the tugs are away" {
  tab = resume_season(:thaw, 1, 3 * 60, tows: [(1, seal_bank), (2, anvil)])
  expect shown(tab, 2100.0 - 58.0, 1520.0) == boats.color_of(:puffin)
  expect shown(tab, 2500.0 + 58.0, 1520.0) == boats.color_of(:walrus)
}

// Whether there's a solid stroke on this side of a berg, beyond its edge and its ring.
fn has_chevron(tab: BrowserTab, x: F64, y: F64, radius: F64, side: F64) -> Bool {
  [24.0, 28.0, 32.0].any(gap => color_on(tab, "#scene", x + side * (radius + gap), y).a > 200)
}

test "chevrons point seaward from a shallow berg, and inland from a deep one" {
  tab = start_season()
  expect has_chevron(tab, 1080.0, 930.0, 82.0, 1.0)
    and not has_chevron(tab, 1080.0, 930.0, 82.0, -1.0)
  expect has_chevron(tab, 2980.0, 930.0, 64.0, -1.0)
    and not has_chevron(tab, 2980.0, 930.0, 64.0, 1.0)
}

test "on a phone, night falls on the seaward half of the fjord too" {
  tab = start_season(width: 390)
  idle_for(tab, 21)
  expect color_on(tab, "#scene", 1000.0, 100.0).a > 50
  expect color_on(tab, "#scene", 3000.0, 100.0).a > 50
}

test "in a window of any shape, the land and the dusk both reach every corner of the map" {
  set_time_limit(60s)
  tab = start_season()
  tab.press("p")
  corners = [(30.0, 30.0), (3970.0, 30.0), (30.0, 1970.0), (3970.0, 1970.0)]
  for (width, height) in windows {
    tab.resize(width, height)
    wait(500ms)
    expect corners.all(((x, y)) => color_on(tab, "#scenery", x, y).a == 255)
    expect corners.all(((x, y)) => color_on(tab, "#scene", x, y).a > 0)
  }
}

// Returns how bright a place looks, from 0 to 1, with the moving layer over the still one.
fn brightness(tab: BrowserTab, x: F64, y: F64) -> F64 {
  (over, under) = (color_on(tab, "#scene", x, y), color_on(tab, "#scenery", x, y))
  [(over.r, under.r, 0.21), (over.g, under.g, 0.72), (over.b, under.b, 0.07)].sum(
    ((top, bottom, weight)) => weight
      * (F64(top * over.a + bottom * (255 - over.a)) / 65025.0).pow(2.2)
  )
}

test "each shoal's name stands out, at noon and in the darkest hour" {
  set_time_limit(180s)
  tab = resume_season(:thaw, 1, each(12, 23) * 60)
  for shoal in fjord.shoals {
    row = List.filled_by(24, i => brightness(tab, shoal.x + 4.15 * F64(i), shoal.y + 4.0))

    // That's the contrast that WCAG's strictest level asks of small text.
    expect ((row.max() else 0.0) + 0.05) / ((row.min() else 0.0) + 0.05) >= 7.0
  }
}
