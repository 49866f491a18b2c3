// The cards beside the map.
import ./game
import ./helm
import ./paint/boats
import ./rules/berg { Berg }
import ./rules/calendar { time_of_day }
import ./rules/ferry { Verdict }
import ./rules/fjord
import ./rules/fuel { tank_size }
import ./rules/logbook { Event }
import ./rules/tug { Tug }
import ./wording

const calls_shown = 14

pub view Ferry() {
  live is_held = game.season.next_due() is some(due) and due <= game.season.minute

  <section class="ferry" class.held={@is_held}>
    <h2>"Ferry"</h2>
    <p role="status">{wording.ferry_status(game.season)}</p>
    <div class="tally">
      <div class="pips" aria-hidden="true">
        for index in 0..game.season.sailings_in_all() {
          <i data-verdict={game.season.ferry.log.get(index)?.verdict().name}></i>
        }
      </div>
      <ul>
        for verdict in Verdict.all {
          <li data-verdict={verdict.name}>
            <b>"{game.season.ferry.count(verdict)}"</b>
            " {verdict.label.lower_ascii()}"
          </li>
        }
      </ul>
    </div>
  </section>
}

pub view Tugs() {
  <section class="tugs">
    <header>
      <h2>"Tugs"</h2>
      <p>"Depot " <data>{wording.liters(game.season.fleet.depot.liters)}</data></p>
    </header>
    <ul tabindex="-1">
      for tug in game.season.fleet.tugs {
        <li>
          <b style.color={boats.color_of(tug.name)}>{tug.name.label}</b>
          <span>{wording.duty(tug, game.season.fleet)}</span>
          if tug.berg is some(id) { <CastOff berg={id}/> }
          <Tank tug={tug}/>
        </li>
      }
      for id in game.season.fleet.waiting() {
        <li><b class="muted">"Next"</b><span>"Berg {id}"</span><CastOff berg={id}/></li>
      }
    </ul>
  </section>
}

view Tank(tug: Tug) {
  live verb = if tug.duty() == :running_home { "Hurry" } else { "Refuel" }

  <div class="tank">
    <div class="gauge" aria-hidden="true">
      <i
        style.width="{tug.fuel * 100 / tank_size}%"
        style.background-color={boats.color_of(tug.name)}
      ></i>
    </div>
    <data>{wording.liters(tug.fuel)}</data>
    <button
      class="small"
      aria-label="{@verb} {tug.name.label}"
      data-tip="{@verb} {tug.name.label}"
      data-tip-keys="{Int(tug.name) + 1}"
      disabled={not (game.season.can_refuel(tug.name) or game.season.can_hurry(tug.name))}
      on.click={game.refuel_or_hurry(tug.name)}
    >
      {@verb}
    </button>
  </div>
}

view CastOff(berg: Int) {
  <button
    class="link"
    aria-label="Cast off berg {berg}"
    disabled={game.season.is_over()}
    on.click={game.cast_off(berg)}
  >
    "Cast off"
  </button>
}

pub view BergInFocus() {
  <section class="berg">
    if helm.in_focus is some(berg) {
      <Particulars berg={berg}/>
    } else {
      <h2>"Drag a berg to tow it"</h2>
      <p>
        "A tag such as " <mark>"11:00"</mark>
        " names the sailing that a berg will block. Put it aground in the shallows, or haul it past the lane."
      </p>
    }
  </section>
}

view Particulars(berg: Berg) {
  <h2>"Berg {berg.id} " <small>{wording.course(berg, game.season)}</small></h2>
  <dl>
    <div><dt>"Keel"</dt><dd>"{berg.draft()} m"</dd></div>
    <div><dt>"Bottom"</dt><dd>"{fjord.depth_at(berg.place)} m"</dd></div>
    <div><dt>"Ice"</dt><dd>"{berg.ice} units"</dd></div>
  </dl>
  <p>
    if game.lookout.threat(game.season, berg) is some(due) {
      "On course to block the " <mark>{time_of_day(due)}</mark>
    } else {
      "On course to miss the ferry."
    }
  </p>
  if berg.is_cracking() { <p class="warning">"Cracking. It may split or roll."</p> }
}

pub view Radio() {
  live count = game.season.logbook.entries.size

  <section class="radio">
    <h2>"Radio"</h2>
    <ol>
      for index in reverse max(0, @count - calls_shown)..@count {
        entry = game.season.logbook.entries.get(index) else continue
        call = wording.report(entry.event) else continue
        <li data-verdict={verdict_in(entry.event)?.name}>
          <time>{time_of_day(entry.minute)}</time>
          <span>{call}</span>
        </li>
      }
    </ol>
  </section>
}

fn verdict_in(event: Event) -> Verdict? {
  if event is :sailing(sailing) { sailing.verdict() } else { none }
}
