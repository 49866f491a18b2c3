import icons { Icon }
import widgets/dialog
import widgets/tabs
import widgets/tooltips
import ./chart_room { ChartRoom }
import ./game { Screen }
import ./keys
import ./map { FjordMap }
import ./menu { Menu }
import ./panels
import ./rules/calendar { day_number, time_of_day }
import ./side_view { SideView }

view Page() {
  <div class="game dark" on.keydown={keys.press(event)}>
    <header>
      <h1>"Tugboats " <i>"and"</i> " Icebergs"</h1>
      <tabs.Tabs
        id="screens"
        aria-label="Screens"
        items={Screen.all}
        selected={game.screen}
        on.select={game.show(value)}
      >
        view label(screen) { {screen.label} }
      </tabs.Tabs>
      <TimeControls/>
      <button class="ghost" on.click={game.open_menu()}>"Menu"</button>
    </header>
    <main>
      <tabs.Panel id="screens" class="board">
        match game.screen {
          :fjord => <Bridge/>
          :chart => <ChartRoom/>
        }
      </tabs.Panel>
    </main>
    if game.is_menu_open { <Menu/> }
    <dialog.ConfirmDialog/>
    <tooltips.Tooltips/>
  </div>
}

view Bridge() {
  <div class="stage"><FjordMap/><SideView/></div>
  <aside><panels.Ferry/><panels.Tugs/><panels.BergInFocus/><panels.Radio/></aside>
}

view TimeControls() {
  <div class="time">
    <p class="clock">
      if game.season.is_over() {
        "Season over"
      } else {
        "Day {day_number(game.season.minute)} of {game.season.level.days} "
        <b>{time_of_day(game.season.minute)}</b>
      }
    </p>
    <button
      class="ghost icon"
      aria-label="Pause"
      data-tip="Pause"
      data-tip-keys="P"
      disabled={not game.is_in_play}
      aria-pressed={game.is_paused}
      on.click={game.toggle_pause()}
    >
      <Icon name={icons.pause}/>
    </button>
    <button
      class="ghost icon"
      aria-label="Fast forward"
      data-tip="Fast forward"
      data-tip-keys="F"
      disabled={not game.is_in_play}
      aria-pressed={game.is_fast}
      on.click={game.toggle_speed()}
    >
      <Icon name={icons.fast_forward}/>
    </button>
  </div>
}
