// The season that's being played, and the clock that drives it.
import ./address
import ./helm
import ./kept
import ./records
import ./rules/diary { Command, Diary, Play }
import ./rules/forecast { Lookout }
import ./rules/point { Point }
import ./rules/score { Score }
import ./rules/supply { Level }
import ./rules/tug { Name }

const minutes_a_second = 20.0

pub table Screen | label: Str {
  fjord          | "Fjord"
  chart          | "Chart"
}

// Until a season has begun, the opening ice is only a backdrop for the menu.
var play = Play(address.level, address.backdrop_seed())
pub var has_begun = false
pub live season = @play.season

pub var screen = Screen.fjord
pub var lookout = Lookout.empty()
pub var is_menu_open = true
pub var is_paused = false
pub var is_fast = false

// How much of the next minute has passed.
var part_minute = 0.0

pub live is_in_play = @screen == :fjord and not @season.is_over()
pub live now = F64(@season.minute) + @part_minute

// Time slows while a tow is being aimed.
live pace = if helm.aim is not none { 0.25 } else if @is_fast { 3.0 } else { 1.0 }

// A page that resumes a season never shows the backdrop, so its forecast waits until it's wanted.
pub fn show_backdrop() { @lookout.refresh(@season) }

pub fn begin(level: Level, seed: Int) {
  set_out(Play(level, seed))
  (@is_menu_open, @is_paused) = (false, false)
  kept.save(@play.diary())
}

// It comes back paused, behind the menu that offers it.
pub fn resume(diary: Diary) {
  set_out(Play.resume(diary))
  (@is_menu_open, @is_paused) = (true, true)
}

fn set_out(take next: Play) {
  @play = next
  @lookout = Lookout(@season)
  @part_minute = 0.0
  (@has_begun, @is_fast) = (true, false)
  show(:fjord)
}

// Returns none unless a season has begun, and is unfinished.
pub fn diary() -> Diary? {
  if @has_begun { @play.diary() } else { none }
}

pub fn open_menu() {
  @is_menu_open = true
  helm.let_go()
}

pub fn close_menu() { @is_menu_open = false }

pub fn show(next: Screen) {
  @screen = next
  helm.let_go()
}

pub fn toggle_pause() { @is_paused = not @is_paused }
pub fn toggle_speed() { @is_fast = not @is_fast }

pub fn order_tow(berg: Int, goal: Point) { give_order(:tow(berg, goal)) }
pub fn cast_off(berg: Int) { give_order(:cast_off(berg)) }

// A tug has one button and one key, which send it home and then hurry it.
pub fn refuel_or_hurry(tug: Name) {
  if @season.can_refuel(tug) {
    give_order(:refuel(tug))
  } else if @season.can_hurry(tug) {
    give_order(:hurry(tug))
  }
}

fn give_order(command: Command) {
  // The prover takes each read of a var to be a new value, so this has a name.
  edit current = @play
  if current.season.is_over() { return }
  current.give_order(command)
  catch_up()
}

// Follows every change to the season.
fn catch_up() {
  @lookout.refresh(@season)
  kept.save(@play.diary())
}

task keep_time {
  run while @is_in_play and not @is_menu_open and not @is_paused

  var last_frame = await Window.next_frame()
  loop {
    frame = await Window.next_frame()

    // A hidden tab gets no frames, so a long gap counts as a short one.
    pass(min(frame - last_frame, 250.0) / 1000.0)
    last_frame = frame
  }
}

fn pass(seconds: F64) {
  @part_minute += seconds * minutes_a_second * @pace
  if @part_minute < 1.0 { return }
  while @part_minute >= 1.0 {
    @part_minute -= 1.0
    @play.pass_minute()
  }

  catch_up()
  if @season.is_over() {
    records.offer(@season.level, Score.of(@season))
    show(:chart)
  }
}
