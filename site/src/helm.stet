// What the player is doing: which berg is chosen, and where a tow is being aimed.
import ./game
import ./picking { Pointer, Round }
import ./rules/berg { Berg }
import ./rules/fjord
import ./rules/plan { Plan }
import ./rules/point { Point }

// What a press will do as it's let up: choose a berg or none, or order a tow to where it's aimed.
type Intent = choose(berg: Int?) | aim

data Press { pointer: Pointer, intent: Intent }

var chosen_id: Int? = none
var target: Point? = none
var press: Press? = none
var hover: Pointer? = none
var round = Round()

// A chosen berg may melt or go to sea at any time, and its aim then goes with it.
pub live chosen: Berg? = if game.season.is_over() { none } else { find(@chosen_id) }
pub live aim: Point? = if @chosen is none { none } else { @target }

pub live hovered: Berg? = if @hover is some(pointer) {
  pointer.bergs_under(game.season).first()
} else {
  none
}

pub live in_focus: Berg? = if @chosen is none { @hovered } else { @chosen }
pub live plan: Plan? = @chosen.map(berg => Plan(game.season, game.lookout, berg, @aim))

fn find(id: Int?) -> Berg? { game.season.ice.find(try id) }

fn is_on_map(place: Point) -> Bool {
  (x, y) = place.in_meters()
  0.0 <= x <= fjord.length and 0.0 <= y <= fjord.breadth
}

pub fn pointer_down(pointer: Pointer) {
  if @press is some(held) and held.pointer.id != pointer.id { return }
  under = pointer.bergs_under(game.season).map(berg => berg.id)
  clicked = @round.click(under, @chosen_id)

  // Open water has nothing to choose, so a press there aims at once. That's how a click on a berg
  // and a click on a place order a tow.
  @press = Press { pointer, intent: if under.is_empty() { :aim } else { :choose(clicked) } }

  // This may yet be a drag, which takes the chosen berg if that's here, and otherwise the nearest.
  if under.first() is some(nearest) and not under.any(id => id == @chosen_id) {
    @chosen_id = nearest
  }

  pointer_move(pointer)
}

pub fn pointer_move(pointer: Pointer) {
  if @press is some(held) {
    if held.pointer.id != pointer.id { return }
    is_dragged = held.pointer.place.distance_to(pointer.place) > pointer.slack
    intent: Intent = if is_dragged { :aim } else { held.intent }
    is_back_on_berg = @chosen is some(berg) and Pointer { ..pointer, slack: 0 }.hits(berg)
    @press = Press { ..held, intent }
    @hover = none
    @target = if intent == :aim and is_on_map(pointer.place) and not is_back_on_berg {
      pointer.place
    } else {
      none
    }
  } else {
    @hover = pointer
    @target = if pointer.bergs_under(game.season).is_empty() { pointer.place } else { none }
  }
}

pub fn pointer_up(pointer: Pointer) {
  pointer_move(pointer)
  held = @press else return
  if held.pointer.id != pointer.id { return }
  @press = none
  match held.intent {
    :choose(some(berg)) => @chosen_id = berg
    :aim if @aim is not none => order_tow()
    :choose(none) | :aim => let_go()
  }
}

// The pointer has left the map, or the browser has taken it over.
pub fn pointer_lost(id: Int) {
  if @press is some(held) and held.pointer.id != id { return }
  (@press, @hover, @target) = (none, none, none)
}

// Goes round the bergs in the order of the sailings that they threaten.
pub fn choose_next() {
  ids = game.season.ice.bergs
    .sorted_by(berg => game.lookout.threat(game.season, berg) else Int.max_value())
    .map(berg => berg.id)
  next = (ids.find_where(id => id == @chosen_id) else -1) + 1
  let_go()
  @chosen_id = if next < ids.size { ids[next] } else { ids.first() }
}

pub fn nudge_aim(step: Point) {
  berg = @chosen else return
  nudged = (@target else berg.place).plus(step)
  if is_on_map(nudged) { @target = nudged }
}

pub fn order_tow() {
  game.order_tow(@chosen?.id else return, @aim else return)
  let_go()
}

pub fn let_go() {
  (@chosen_id, @press, @hover, @target) = (none, none, none, none)
  @round = Round()
}
