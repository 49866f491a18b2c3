// The cards beside the map.
import ./game
import ./paint/boats
import ./rules/tugs { Tug }

pub view Tugs() {
  <section class="tugs">
    <h2>"Tugs"</h2>
    <ul tabindex="-1">
      for tug in game.season.fleet.tugs {
        <li>
          <b style.color={boats.color_of(tug.name)}>{tug.name.label}</b>
          <span>{duty_of(tug)}</span>
          if tug.berg is some(id) { <CastOff berg={id}/> }
        </li>
      }
      for id in game.season.fleet.waiting() {
        <li><b class="muted">"Next"</b><span>"Berg {id}"</span><CastOff berg={id}/></li>
      }
    </ul>
  </section>
}

fn duty_of(tug: Tug) -> Text {
  id = tug.berg else return "Standing by"
  verb = match tug.duty() {
    :standing_by | :fetching => "Fetching"
    :roping => "Roping"
    :towing => "Towing"
  }

  "{verb} berg {id}"
}

view CastOff(berg: Int) {
  <button class="link" aria-label="Cast off berg {berg}" on.click={game.cast_off(berg)}>
    "Cast off"
  </button>
}
