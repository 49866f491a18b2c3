// How a season comes to be played: begun afresh, which may take a question, or resumed.
import browser
import widgets/dialog
import ./address
import ./game
import ./kept
import ./rules/diary { Diary }
import ./rules/supply { Level }
import ./wording

pub action start(level: Level) {
  skip if running

  if await may_start(level) { game.begin(level, address.take_seed(level)) }
}

pub action play_again() {
  skip if running

  if await may_start(game.season.level) { game.begin(game.season.level, game.season.seed) }
}

// The kept season, which may be another tab's, or else this page's own.
fn unfinished() -> Diary? {
  if kept.read() is some(diary) { diary } else { game.diary() }
}

// Asks first if that would replace an unfinished season. Another tab may keep a different one while
// the question is open, and the answer doesn't cover that.
fn may_start(level: Level) -> Bool {
  var given_up: Diary? = none
  loop {
    lost = unfinished() else return true
    if given_up is some(named) and lost.goes_on_from(named) { return true }
    if not await agrees_to_give_up(lost, level) { return false }
    given_up = lost
  }
}

fn agrees_to_give_up(lost: Diary, level: Level) -> Bool {
  progress = wording.progress(lost.level, lost.minute)
  await dialog.confirm(
    "Give up the unfinished season?",
    detail: "Starting {level.label} ends the one in progress: {progress}.",
    accept: "Give it up",
    decline: "Keep it",
    is_destructive: true,
  )
}

// This starts before the page is first drawn. Back and Forward may later show the page just as it
// was left, without loading it, and it then does the same again unless its season is over.
task greet_each_visit {
  greet()
  loop {
    if (await window.next_pageshow()).persisted and not game.season.is_over() { greet() }
  }
}

fn greet() {
  // The page may have been left with its question open.
  start.stop()
  address.offer_ice_again()
  if unfinished() is some(diary) { game.resume(diary) } else { game.show_backdrop() }
}
