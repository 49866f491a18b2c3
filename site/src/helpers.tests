// What the page tests share. rules/season_helpers.tests has the times, places and seasons.
import json
import test_tabs { BrowserTab, TestColor, css, open_blank_tab, wait }
import ./rules/diary { Diary, Order }
import ./rules/point { Point }
import ./rules/season { first_minute }
import ./rules/season_helpers { Tow, place_at }
import ./rules/supply { Level }

// Where the first three bergs are as a season opens.
pub const shallow_berg = place_at(1080.0, 930.0)
pub const deep_berg = place_at(2980.0, 930.0)
pub const third_berg = place_at(720.0, 1120.0)

// From a phone either way up to a large monitor. Two of them differ only in height.
pub const windows: List<(Int, Int)> = [
  (320, 568), (390, 800), (560, 800), (560, 400), (844, 390), (820, 1180), (1024, 768),
  (1920, 1080),
]

// Opens a tab that has no page yet. Each of its frames is five minutes of a season.
pub fn blank_tab(width: Int = 1280, height: Int = 800, browser: Str = "tab") -> BrowserTab {
  tab = open_blank_tab(browser: browser)
  tab.resize(width, height)
  tab.set_frame_rate(4)
  tab
}

// Opens the first season at 02:00.
pub fn start_season(width: Int = 1280, seed: Int = 1, browser: Str = "tab") -> BrowserTab {
  tab = blank_tab(width: width, browser: browser)
  tab.visit("/?ice={seed}")
  tab.click("Start Spring thaw")
  tab
}

// Comes back to a season at this minute, and so in a pause. Its only orders were these, as it
// opened.
pub fn resume_season(
  level: Level,
  seed: Int,
  minute: Int,
  width: Int = 1280,
  tows: [Tow] = [],
) -> BrowserTab {
  tab = blank_tab(width: width)
  keep(tab, diary_of(level, seed, minute, tows: tows))
  tab.visit("/")
  tab.click("Back to this season")
  wait(250ms)
  tab
}

pub fn diary_of(level: Level, seed: Int, minute: Int, tows: [Tow] = []) -> Diary {
  orders = tows.map(((berg, goal)) => Order { minute: first_minute, command: :tow(berg, goal) })
  Diary { level, seed, minute, orders, is_current_format: true }
}

// Puts a season in the store, as another tab would.
pub fn keep(tab: BrowserTab, diary: Diary, is_heard: Bool = true) {
  tab.store(:local, "season", json.encode(diary), is_heard: is_heard)
}

pub fn kept_text(tab: BrowserTab) -> Text? { tab.stored(:local, "season") }

pub fn kept_diary(tab: BrowserTab) -> Diary? { json.try_decode<Diary>(try kept_text(tab)) }

pub fn kept_ice(tab: BrowserTab) -> (Text, Int)? {
  diary = try kept_diary(tab)
  (diary.level.name, diary.seed)
}

// What the page asks before it replaces an unfinished season.
pub const question = "Give up the unfinished season?"

// Returns what the menu says of the season that it offers, if it offers one.
pub fn offer_in(tab: BrowserTab) -> Text? {
  if tab.is_visible("Back to this season") { tab.texts(css("#this-season"))[0] } else { none }
}

// The keys' names are separated by spaces.
pub fn press_each(tab: BrowserTab, keys: Str) {
  for key in keys.split(' ') { tab.press(key) }
}

// Leaves the ice alone for this many hours.
pub fn idle_for(tab: BrowserTab, hours: Int) {
  tab.press("f")
  wait(1s * hours)
  tab.press("f")
}

// Lets a season that has just been set going run for this many minutes.
pub fn pause_after(tab: BrowserTab, minutes: Int) {
  wait(250ms * (minutes / 5))

  // At this rate a frame is a minute.
  tab.set_frame_rate(20)
  wait(50ms * (minutes % 5))
  tab.press("p")
  tab.set_frame_rate(4)
}

// Takes a paused season on to this minute, and pauses it again.
pub fn play_to(tab: BrowserTab, minute: Int) {
  now = kept_diary(tab)?.minute else panic("no season is kept")
  tab.press("p")
  pause_after(tab, minute - now)
  expect kept_diary(tab)?.minute == minute
}

// Returns the pixel of a map at which this place is drawn, given in meters.
pub fn pixel_of(tab: BrowserTab, canvas: Str, x: F64, y: F64) -> (F64, F64) {
  box = tab.bounding_box(css(canvas))
  if box.height > box.width {
    return ((1.0 - y / 2000.0) * box.width, x / 4000.0 * box.height)
  }

  (x / 4000.0 * box.width, y / 2000.0 * box.height)
}

pub fn color_on(tab: BrowserTab, canvas: Str, x: F64, y: F64) -> TestColor {
  (across, down) = pixel_of(tab, canvas, x, y)
  tab.color_at(css(canvas), across, down)
}

pub fn hex(color: TestColor) -> Text { "#{color.r.hex(2)}{color.g.hex(2)}{color.b.hex(2)}" }

fn scene_pixel(tab: BrowserTab, place: Point) -> (F64, F64) {
  (x, y) = place.in_meters()
  pixel_of(tab, "#scene", x, y)
}

pub fn point_at(tab: BrowserTab, place: Point) {
  (across, down) = scene_pixel(tab, place)
  tab.point_at(css("#scene"), across, down)
}

pub fn click_at(tab: BrowserTab, place: Point) {
  point_at(tab, place)
  tab.pointer_down()
  tab.pointer_up()
}

pub fn drag(tab: BrowserTab, from: Point, to: Point) {
  point_at(tab, from)
  tab.pointer_down()
  point_at(tab, to)
  tab.pointer_up()
}

pub fn touch(tab: BrowserTab, place: Point, finger: Int = 1) {
  (across, down) = scene_pixel(tab, place)
  tab.finger_down(css("#scene"), across, down, finger: finger)
}

pub fn tap_at(tab: BrowserTab, place: Point) {
  touch(tab, place)
  tab.finger_up()
}

// Moves the first finger there, and lifts it.
pub fn slide_to(tab: BrowserTab, place: Point) {
  (across, down) = scene_pixel(tab, place)
  tab.finger_move(css("#scene"), across, down)
  tab.finger_up()
}

pub fn clock(tab: BrowserTab) -> Text { tab.texts(css(".clock"))[0] }

pub fn duties(tab: BrowserTab) -> List<Text> { tab.texts(css(".tugs span")) }

// Returns what the Tugs card says is in the depot, in Puffin and in Walrus.
pub fn stocks(tab: BrowserTab) -> List<Text> { tab.texts(css(".tugs data")) }
