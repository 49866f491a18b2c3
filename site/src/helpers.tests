import test_tabs { BrowserTab, TestColor, css, open_blank_tab }

// Returns the pixel of a map at which this place is drawn, given in meters.
pub fn pixel_of(tab: BrowserTab, canvas: Str, x: F64, y: F64) -> (F64, F64) {
  box = tab.bounding_box(css(canvas))
  if box.height > box.width {
    return ((1.0 - y / 2000.0) * box.width, x / 4000.0 * box.height)
  }

  (x / 4000.0 * box.width, y / 2000.0 * box.height)
}

pub fn color_on(tab: BrowserTab, canvas: Str, x: F64, y: F64) -> TestColor {
  (across, down) = pixel_of(tab, canvas, x, y)
  tab.color_at(css(canvas), across, down)
}

pub fn hex(color: TestColor) -> Text { "#{color.r.hex(2)}{color.g.hex(2)}{color.b.hex(2)}" }

// Opens the first season at 02:00. Each frame is then five minutes of it.
pub fn start_season(width: Int = 1280) -> BrowserTab {
  tab = open_blank_tab()
  tab.resize(width, 800)
  tab.set_frame_rate(4)
  tab.visit("/?ice=1")
  tab
}

pub fn clock(tab: BrowserTab) -> Text { tab.texts(css(".clock"))[0] }
