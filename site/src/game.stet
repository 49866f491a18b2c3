// The season that's being played, and the clock that drives it.
import browser
import router
import widgets/dialog
import ./helm
import ./kept
import ./records
import ./rules/diary { Command, Diary, Play }
import ./rules/forecast { Lookout }
import ./rules/point { Point }
import ./rules/score { Score }
import ./rules/supply { Level }
import ./rules/tugs { Name }
import ./wording

const minutes_a_second = 20.0

pub table Screen | label: Str {
  fjord          | "Fjord"
  chart          | "Chart"
}

// An address such as ?season=surge&ice=42 brings that ice when its level is first started.
live address_level = Level.from_name(router.query("season") else "") else Level.thaw
live address_ice = (router.query("ice") else "").to_int()
var address_seed = @address_ice

// Until a season has begun, the opening ice is only a backdrop for the menu.
var play = kept.read().map(diary => Play.resume(diary))
  else Play(@address_level, @address_seed else new_seed())

pub var has_begun = kept.read() is not none
pub live season = @play.season

pub var screen = Screen.fjord
pub var lookout = Lookout(@season)
pub var is_menu_open = true
pub var is_paused = @has_begun
pub var is_fast = false

// How much of the next minute has passed.
var part_minute = 0.0

pub live is_in_play = @screen == :fjord and not @season.is_over()
pub live now = F64(@season.minute) + @part_minute

// Time slows while a tow is being aimed.
live pace = if helm.aim is not none { 0.25 } else if @is_fast { 3.0 } else { 1.0 }

fn new_seed() -> Int { 1 + Random.below(99_999) }

pub action start(level: Level) {
  skip if running

  if not await may_start(level) { return }
  asked_for = if level == @address_level { @address_seed.take() } else { none }
  begin(level, asked_for else new_seed())
}

pub action play_again() {
  skip if running

  if await may_start(@season.level) { begin(@season.level, @season.seed) }
}

// Asks first if that would replace an unfinished season. Another tab may keep a different one while
// the question is open, and the answer doesn't cover that.
fn may_start(level: Level) -> Bool {
  var given_up: Diary? = none
  loop {
    lost = unfinished() else return true
    if given_up is some(named) and lost.goes_on_from(named) { return true }
    if not await agrees_to_give_up(lost, level) { return false }
    given_up = lost
  }
}

fn agrees_to_give_up(lost: Diary, level: Level) -> Bool {
  progress = wording.progress(lost.level, lost.minute)
  await dialog.confirm(
    "Give up the unfinished season?",
    detail: "Starting {level.label} ends the one in progress: {progress}.",
    accept: "Give it up",
    decline: "Keep it",
    is_destructive: true,
  )
}

fn begin(level: Level, seed: Int) {
  set_out(Play(level, seed))
  (@is_menu_open, @is_paused) = (false, false)
  kept.save(@play.diary())
}

fn set_out(take next: Play) {
  @play = next
  @lookout = Lookout(@season)
  @part_minute = 0.0
  (@has_begun, @is_fast) = (true, false)
  show(:fjord)
}

// Back and Forward may show a page again just as it was left, without loading it.
task watch_for_return {
  loop {
    if (await window.next_pageshow()).persisted and not @season.is_over() { do_as_after_reload() }
  }
}

fn do_as_after_reload() {
  start.stop()
  @address_seed = @address_ice
  diary = unfinished() else return
  set_out(Play.resume(diary))
  (@is_menu_open, @is_paused) = (true, true)
}

// The kept season, which may be another tab's, or else this page's own.
fn unfinished() -> Diary? {
  if kept.read() is some(diary) { return diary }
  if @has_begun { @play.diary() } else { none }
}

pub fn open_menu() {
  @is_menu_open = true
  helm.let_go()
}

pub fn close_menu() {
  if @has_begun { @is_menu_open = false } else { start(@season.level) }
}

pub fn show(next: Screen) {
  @screen = next
  helm.let_go()
}

pub fn toggle_pause() { @is_paused = not @is_paused }
pub fn toggle_speed() { @is_fast = not @is_fast }

pub fn order_tow(berg: Int, goal: Point) { give_order(:tow(berg, goal)) }
pub fn cast_off(berg: Int) { give_order(:cast_off(berg)) }

// A tug has one button and one key, which send it home and then hurry it.
pub fn refuel_or_hurry(tug: Name) {
  if @season.can_refuel(tug) {
    give_order(:refuel(tug))
  } else if @season.can_hurry(tug) {
    give_order(:hurry(tug))
  }
}

fn give_order(command: Command) {
  // The prover takes each read of a var to be a new value, so this has a name.
  edit current = @play
  if current.season.is_over() { return }
  current.give_order(command)
  catch_up()
}

// Follows every change to the season.
fn catch_up() {
  @lookout.refresh(@season)
  kept.save(@play.diary())
}

task keep_time {
  run while @is_in_play and not @is_menu_open and not @is_paused

  var last_frame = await Window.next_frame()
  loop {
    frame = await Window.next_frame()

    // A hidden tab gets no frames, so a long gap counts as a short one.
    pass(min(frame - last_frame, 250.0) / 1000.0)
    last_frame = frame
  }
}

fn pass(seconds: F64) {
  @part_minute += seconds * minutes_a_second * @pace
  if @part_minute < 1.0 { return }
  while @part_minute >= 1.0 {
    @part_minute -= 1.0
    @play.pass_minute()
  }

  catch_up()
  if @season.is_over() {
    records.offer(@season.level, Score.of(@season))
    show(:chart)
  }
}
