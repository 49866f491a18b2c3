// The season that's being played, and the clock that drives it.
import router
import ./helm
import ./records
import ./rules/forecast { Lookout }
import ./rules/point { Point }
import ./rules/score { Score }
import ./rules/season { Season, first_minute }
import ./rules/supply { Level }

const minutes_a_second = 20.0

pub table Screen | label: Str {
  fjord          | "Fjord"
  chart          | "Chart"
}

pub var screen = Screen.fjord
pub var season = first_season()
pub var lookout = Lookout(@season)
pub var is_menu_open = true
pub var is_paused = false
pub var is_fast = false

// How much of the next minute has passed.
var part_minute = 0.0

pub live has_begun = @season.minute > first_minute
pub live is_in_play = @screen == :fjord and not @season.is_over()
pub live now = F64(@season.minute) + @part_minute

// Time slows while a tow is being aimed.
live pace = if helm.aim is not none { 0.25 } else if @is_fast { 3.0 } else { 1.0 }

// An address such as ?season=surge&ice=42 always brings the same ice.
fn first_season() -> Season {
  level = Level.from_name(router.query("season") else "") else Level.thaw
  Season(level, (router.query("ice") else "").to_int() else new_seed())
}

fn new_seed() -> Int { 1 + Random.below(99_999) }

// A season that hasn't begun keeps its ice, since the address may have asked for it.
pub fn start(level: Level) {
  begin(level, if level == @season.level and not @has_begun { @season.seed } else { new_seed() })
}

pub fn play_again() { begin(@season.level, @season.seed) }

fn begin(level: Level, seed: Int) {
  @season = Season(level, seed)
  @lookout = Lookout(@season)
  @part_minute = 0.0
  (@is_menu_open, @is_paused, @is_fast) = (false, false, false)
  show(:fjord)
}

pub fn open_menu() {
  @is_menu_open = true
  helm.let_go()
}

pub fn close_menu() { @is_menu_open = false }

pub fn show(next: Screen) {
  @screen = next
  helm.let_go()
}

pub fn toggle_pause() { @is_paused = not @is_paused }
pub fn toggle_speed() { @is_fast = not @is_fast }

pub fn order_tow(berg: Int, goal: Point) {
  @season.order_tow(berg, goal)
  @lookout.refresh(@season)
}

pub fn cast_off(berg: Int) {
  @season.cast_off(berg)
  @lookout.refresh(@season)
}

task keep_time {
  run while @is_in_play and not @is_menu_open and not @is_paused

  var last_frame = await Window.next_frame()
  loop {
    frame = await Window.next_frame()

    // A hidden tab gets no frames, so a long gap counts as a short one.
    pass(min(frame - last_frame, 250.0) / 1000.0)
    last_frame = frame
  }
}

fn pass(seconds: F64) {
  @part_minute += seconds * minutes_a_second * @pace
  while @part_minute >= 1.0 {
    @part_minute -= 1.0
    @season.pass_minute()
  }

  @lookout.refresh(@season)
  if @season.is_over() {
    records.offer(@season.level, Score.of(@season.ferry))
    show(:chart)
  }
}
