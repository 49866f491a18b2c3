import json
import test_tabs { BrowserTab, TestColor, css, open_blank_tab, wait }
import ./rules/diary { Diary, Order }
import ./rules/point { Point }
import ./rules/supply { Level }

// Returns the pixel of a map at which this place is drawn, given in meters.
pub fn pixel_of(tab: BrowserTab, canvas: Str, x: F64, y: F64) -> (F64, F64) {
  box = tab.bounding_box(css(canvas))
  if box.height > box.width {
    return ((1.0 - y / 2000.0) * box.width, x / 4000.0 * box.height)
  }

  (x / 4000.0 * box.width, y / 2000.0 * box.height)
}

pub fn color_on(tab: BrowserTab, canvas: Str, x: F64, y: F64) -> TestColor {
  (across, down) = pixel_of(tab, canvas, x, y)
  tab.color_at(css(canvas), across, down)
}

pub fn hex(color: TestColor) -> Text { "#{color.r.hex(2)}{color.g.hex(2)}{color.b.hex(2)}" }

// Opens the first season at 02:00. Each frame is then five minutes of it.
pub fn start_season(width: Int = 1280, seed: Int = 1, browser: Str = "tab") -> BrowserTab {
  tab = open_blank_tab(browser: browser)
  tab.resize(width, 800)
  tab.set_frame_rate(4)
  tab.visit("/?ice={seed}")
  tab.click("Start Spring thaw")
  tab
}

// Comes back to a season at this minute, and so in a pause. Its only orders were for these bergs to
// go to these places, as it opened.
pub fn resume_season(
  level: Str,
  seed: Int,
  minute: Int,
  width: Int = 1280,
  tows: [(Int, F64, F64)] = [],
) -> BrowserTab {
  orders =
    tows.map(((berg, x, y)) => Order { minute: 120, command: :tow(berg, Point.from_meters(x, y)) })
  diary = Diary {
    level: Level.from_name(level) else panic("there's no such level"),
    seed,
    minute,
    orders,
    has_fuel: true,
  }

  tab = open_blank_tab()
  tab.resize(width, 800)
  tab.set_frame_rate(4)
  tab.store(:local, "season", json.encode(diary))
  tab.visit("/")
  tab.click("Back to this season")
  wait(250ms)
  tab
}

pub fn clock(tab: BrowserTab) -> Text { tab.texts(css(".clock"))[0] }

pub fn point_at(tab: BrowserTab, x: F64, y: F64) {
  (across, down) = pixel_of(tab, "#scene", x, y)
  tab.point_at(css("#scene"), across, down)
}

pub fn click_at(tab: BrowserTab, x: F64, y: F64) {
  point_at(tab, x, y)
  tab.pointer_down()
  tab.pointer_up()
}

pub fn drag(tab: BrowserTab, from: (F64, F64), to: (F64, F64)) {
  point_at(tab, from.0, from.1)
  tab.pointer_down()
  point_at(tab, to.0, to.1)
  tab.pointer_up()
}

// Where the first two bergs are as a season opens, and shoals that they'll ground on.
pub const shallow_berg = (1080.0, 930.0)
pub const deep_berg = (2980.0, 930.0)
pub const seal_bank = (1700.0, 700.0)
pub const anvil = (2950.0, 1340.0)

pub fn duties(tab: BrowserTab) -> List<Text> { tab.texts(css(".tugs span")) }

// Returns what the Tugs card says is in the depot, in Puffin and in Walrus.
pub fn stocks(tab: BrowserTab) -> List<Text> { tab.texts(css(".tugs data")) }

// Leaves the ice alone for this many hours.
pub fn idle_for(tab: BrowserTab, hours: Int) {
  tab.press("f")
  wait(1s * hours)
  tab.press("f")
}

// From a phone either way up to a large monitor. Two of them differ only in height.
pub const windows: List<(Int, Int)> = [
  (320, 568), (390, 800), (560, 800), (560, 400), (844, 390), (820, 1180), (1024, 768),
  (1920, 1080),
]
