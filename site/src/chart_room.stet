// The season's chart, with its list of sailings and its account of the ice.
import browser
import fields
import extra/data_table
import extra/zoomable { Zoomable }
import ./game
import ./map
import ./menu
import ./paint/bergs { Reach }
import ./paint/chart
import ./paint/surface { Surface }
import ./rules/calendar { day_number, time_of_day }
import ./rules/ferry { Sailing }
import ./rules/fjord
import ./rules/season { first_minute }
import ./wording

pub view ChartRoom() {
  var until = game.season.minute

  // The departure time of a canceled sailing whose bergs are picked out.
  var traced: Int? = none

  // The size, the minute and the trace that the canvas shows.
  var painted: (Int, Int, Int, Int?)? = none

  fn keep_painted(canvas: HTMLCanvasElement) {
    // A canvas is wiped when the browser restarts its graphics.
    canvas.on_contextrestored(_ => @painted = none)
    loop {
      wanted = (canvas.client_width, canvas.client_height, @until, @traced)
      if @painted != wanted and Surface.fit(canvas, fjord.length, detail: 2.0) is some(surface) {
        picked = (sailing_at(@traced)?.blockers() else []).map(berg => berg.id)
        chart.paint(surface, map.ledges, game.season, @until, picked)
        @painted = wanted
      }

      _ = await Window.next_frame()
    }
  }

  <div class="stage chart">
    <Zoomable label="The season's chart" most={3.0}>
      <canvas
        id="chart"
        role="img"
        aria-label="The tracks of {game.season.logbook.tracks.size} bergs, and {game.season.ferry.count(:canceled).with_noun("canceled sailing")}"
        on.mount={await keep_painted(element)}
      ></canvas>
    </Zoomable>
    <Legend/>
    <label class="replay">
      <span>"Up to day {day_number(@until)}, {time_of_day(@until)}"</span>
      <input
        type="range"
        aria-label="Replay the season"
        min={first_minute}
        max={game.season.minute}
        value={edit @until}
      />
    </label>
    <IceAccount/>
  </div>
  <aside>
    if game.season.is_over() { <menu.Result/> }
    <Sailings traced={edit @traced}/>
  </aside>
}

fn sailing_at(due: Int?) -> Sailing? { game.season.ferry.log.first_where(it => it.due == due) }

view Legend() {
  <ul class="legend">
    for reach in Reach.all { <li><b style.color={reach.ink}>"━"</b>{reach.label}</li> }
    <li><b style.color={chart.tow_ink}>"━"</b>"In tow"</li>
    <li><b>"○"</b>"Rolled"</li>
    <li><b>"◇"</b>"Split"</li>
    <li><b style.color={chart.ground_ink}>"▲"</b>"Grounded"</li>
    <li><b style.color={chart.red_ink}>"✕"</b>"Canceled a sailing"</li>
  </ul>
}

view IceAccount() {
  <dl class="account">
    <div><dt>"Units of ice that came"</dt><dd>{game.season.ice.received.with_commas()}</dd></div>
    <div><dt>"Melted"</dt><dd>{game.season.ice.melted.with_commas()}</dd></div>
    <div><dt>"Gone to sea"</dt><dd>{game.season.ice.gone_to_sea.with_commas()}</dd></div>
    <div><dt>"Still in the fjord"</dt><dd>{game.season.ice.in_fjord().with_commas()}</dd></div>
  </dl>
}

data Row { due: Int, departure: Text, outcome: Text }
Row is fields.Fields

fn row_for(sailing: Sailing) -> Row {
  departure = "Day {day_number(sailing.due)}, {time_of_day(sailing.due)}"
  Row { due: sailing.due, departure, outcome: wording.outcome(sailing) }
}

view Sailings(edit traced: Int?) {
  live rows = game.season.ferry.log.map(row_for)
  live columns = [
    data_table.column("departure", "Sailing", width: 112),
    data_table.column("outcome", "Outcome", width: 138),
  ]
  live sailings = data_table.table(@rows, row => "{row.due}", @columns, is_paged: false)
  var has_more = false

  // Scroll bars are often hidden, and the list may happen to end on a whole row.
  fn watch_for_more(section: HTMLElement) {
    loop {
      _ = await Window.next_frame()
      list = section.first_element_child else continue
      @has_more = F64(list.scroll_height - list.client_height) - list.scroll_top > 2.0
    }
  }

  <section class="sailings" on.mount={await watch_for_more(element)}>
    <data_table.Table
      table={@sailings}
      label="Sailings"
      empty="The first sailing is at 06:00."
      cards={false}
    >
      view cell(row, field) {
        sailing = sailing_at(row.due) else return
        if field == "departure" {
          {row.departure}
        } else {
          <span data-verdict={sailing.verdict().name}>{row.outcome}</span>
          if sailing.verdict() == :canceled {
            <button
              class="link"
              aria-label="Trace the ice that canceled {row.departure}"
              aria-pressed={@traced == row.due}
              on.click={@traced = if @traced == row.due { none } else { row.due }}
            >
              "Trace"
            </button>
          }
        }
      }
    </data_table.Table>
    if @has_more {
      <p class="more">"↓ Scroll for more of the {@rows.size} sailings"</p>
    }
  </section>
}
