// The dialog that explains the game and starts a season, and the card that ends one.
import widgets/dialog
import widgets/shortcuts
import ./game
import ./kept
import ./keys
import ./records
import ./rules/ferry { sailings_a_day }
import ./rules/score { Rating, Score }
import ./rules/supply { Level }
import ./starting
import ./wording

// With no season to go back to, it starts the level that it suggests.
fn leave_menu() {
  if game.has_begun { game.close_menu() } else { starting.start(game.season.level) }
}

pub view Menu() {
  <dialog.Dialog class="menu" aria-label="Seasons" on.close={leave_menu()}>
    <Diagram/>
    <h2>"Keep the ferry running"</h2>
    <p>
      "The Isvik ferry sails four times a day, but only if there's no ice in its lane. You have two tugs."
    </p>
    <ul>
      <li><b>"Drag a berg"</b> " to where you want it, and a tug will tow it there."</li>
      <li><b>"Put it aground"</b> " where the bottom is shallower than its keel."</li>
      <li><b>"Keep watch."</b> " As it melts it may float off, split, or roll and turn round."</li>
      <li><b>"Mind the fuel."</b> " Every tow burns it, and the depot gets one ration a day."</li>
    </ul>
    if kept.is_outdated and not game.has_begun {
      <p class="alert warning" role="status">
        "Your unfinished season can't be resumed, since it was played before the tugs needed fuel."
      </p>
    }
    <div class="levels">
      for level in Level.all { <LevelButton level={level}/> }
    </div>
    <details class="wide-only">
      <summary>"Keys"</summary><shortcuts.Sheet commands={keys.all}/>
    </details>
    if game.has_begun {
      <div class="way-back">
        <button
          class="primary"
          autofocus
          aria-describedby="this-season"
          on.click={game.close_menu()}
        >
          "Back to this season"
        </button>
        <span id="this-season">{wording.progress(game.season.level, game.season.minute)}</span>
      </div>
    }
  </dialog.Dialog>
}

view LevelButton(level: Level) {
  live is_suggested = level == game.season.level and not game.has_begun
  live sailings = level.days * sailings_a_day

  <button
    class.primary={@is_suggested}
    autofocus={@is_suggested}
    aria-label="Start {level.label}"
    aria-describedby="about-{level.name}"
    on.click={starting.start(level)}
  >
    <b>{level.label}</b>
    <span id="about-{level.name}">
      "{level.days} days"
      if records.best(level) is some(best) { ", best {best.sailed} of {@sailings}" }
    </span>
    if records.best(level) is some(best) { <Stars rating={best.rating(@sailings)}/> }
  </button>
}

view Stars(rating: Rating) {
  <span class="stars" role="img" aria-label="{rating.stars} of 3 stars">
    for star in 1..=3 { <span class.unearned={star > rating.stars}>"★"</span> }
  </span>
}

view Diagram() {
  <svg
    viewBox="0 0 520 170"
    role="img"
    aria-label="Shallow ice drifts out to sea, and deep ice creeps inland."
  >
    <rect width="520" height="44" fill="#2f506b"/>
    <path d="M0 44 40 14 75 32 120 10 180 38 230 24 290 44Z" fill="#223e55"/>
    <rect y="44" width="520" height="32" fill="#237f93"/>
    <rect y="76" width="520" height="94" fill="#1c2f60"/>
    <path d="M40 44 34 55 50 69 100 70 114 56 108 44Z" fill="#a5dcee"/>
    <path d="M40 44 46 35 98 34 108 44Z" fill="#f8fdff"/>
    <path d="M424 44 412 78 426 138 446 160 470 152 488 90 478 44Z" fill="#a5dcee"/>
    <path d="M456 44 464 96 446 160 470 152 488 90 478 44Z" fill="#7cbcdb"/>
    <path d="M424 44 432 24 448 10 458 24 468 19 478 44Z" fill="#f8fdff"/>
    <path d="M378 39Q400 44 426 40H477" fill="none" stroke="#ff7a45" stroke-width="1.5"/>
    <path d="M352 37V26H363V37Z" fill="#fffaf0"/>
    <path d="M365 38V23H370V38Z" fill="#14202a"/>
    <path d="M340 35 382 39 379 48H346Z" fill="#ff7a45"/>
    <text x="126" y="65" fill="#d5fff4">"Shallow ice drifts out to sea →"</text>
    <text x="402" y="126" text-anchor="end" fill="#d3beff">"← Deep ice creeps inland"</text>
  </svg>
}

pub view Result() {
  live score = Score.of(game.season)
  live rating = @score.rating(game.season.sailings_in_all())

  <section class="result">
    <Stars rating={@rating}/>
    <h2>{@rating.verdict}</h2>
    <p role="status">
      "{@score.sailed} of {game.season.sailings_in_all()} sailings ran, {@score.on_time} of them on time."
    </p>
    <p>{wording.fuel_burned(game.season.fleet.burned)}</p>
    <div class="row">
      <button class="primary" autofocus on.click={game.open_menu()}>"New season"</button>
      <button on.click={starting.play_again()}>"Try again"</button>
    </div>
    <a target="_blank" href="?season={game.season.level.name}&ice={game.season.seed}">
      "A link to the same ice"
    </a>
  </section>
}
