// What the player is doing: which berg is chosen, and where a tow is being aimed.
import ./game
import ./rules/berg { Berg }
import ./rules/fjord
import ./rules/point { Point }

// A pointer over the map. It hits a berg if it's within `slack` centimeters of its edge.
pub data Pointer { id: Int, place: Point, slack: Int }

// `clicked` is the berg that the press will choose, unless it turns into a drag.
data Press { pointer: Pointer, clicked: Int?, is_drag: Bool }

var chosen_id: Int? = none
var target: Point? = none
var press: Press? = none
var hover: Pointer? = none

// Bergs drift and fingers wander, so two clicks count as in one place if the same berg is nearest.
var last_nearest: Int? = none

// A chosen berg may melt or go to sea at any time, and its aim then goes with it.
pub live chosen: Berg? = if game.season.is_over() { none } else { find(@chosen_id) }
pub live aim: Point? = if @chosen is none { none } else { @target }
pub live hovered: Berg? = if @hover is some(pointer) { bergs_under(pointer).first() } else { none }
pub live in_focus: Berg? = if @chosen is none { @hovered } else { @chosen }

// What would become of the ice, if the tow that's being aimed for the chosen berg were ordered.
pub live plan = @chosen.map(berg => game.lookout.supposing(game.season, berg, @aim))

fn find(id: Int?) -> Berg? { game.season.ice.find(try id) }

fn hits(pointer: Pointer, berg: Berg) -> Bool {
  berg.place.distance_to(pointer.place) <= berg.radius() + pointer.slack
}

// The nearest comes first. Of equally near ones, that's one with no order, and then the lowest.
fn bergs_under(pointer: Pointer) -> List<Berg> {
  near = game.season.ice.bergs.filter(berg => hits(pointer, berg))
  near.sorted_by(
    berg => (berg.place.distance_to(pointer.place), game.season.fleet.orders.has(berg.id), berg.id)
  )
}

fn is_on_map(place: Point) -> Bool {
  (x, y) = place.in_meters()
  0.0 <= x <= fjord.length and 0.0 <= y <= fjord.breadth
}

// A press on a berg takes hold of it, and a press anywhere else aims the one that's chosen. If
// several are under the pointer, each further click there chooses the next.
pub fn pointer_down(pointer: Pointer) {
  if @press is some(held) and held.pointer.id != pointer.id { return }
  ids = bergs_under(pointer).map(berg => berg.id)
  nearest = ids.first()
  chosen_at = ids.find_where(id => id == @chosen_id)
  is_further = nearest == @last_nearest or nearest == @chosen_id
  clicked = if is_further and chosen_at is some(at) { ids.get(at + 1) } else { nearest }
  @press = Press { pointer, clicked, is_drag: nearest is none }
  @last_nearest = nearest

  // The chosen berg stays chosen for now, since a drag that begins on it takes it.
  if chosen_at is none and nearest is not none { @chosen_id = nearest }
  pointer_move(pointer)
}

pub fn pointer_move(pointer: Pointer) {
  if @press is some(held) {
    if held.pointer.id != pointer.id { return }
    is_drag = held.is_drag or held.pointer.place.distance_to(pointer.place) > pointer.slack
    is_back_on_berg = @chosen is some(berg) and hits(Pointer { ..pointer, slack: 0 }, berg)
    @press = Press { ..held, is_drag }
    @hover = none
    @target = if is_drag and is_on_map(pointer.place) and not is_back_on_berg {
      pointer.place
    } else {
      none
    }
  } else {
    @hover = pointer
    @target = if bergs_under(pointer).is_empty() { pointer.place } else { none }
  }
}

pub fn pointer_up(pointer: Pointer) {
  pointer_move(pointer)
  held = @press else return
  if held.pointer.id != pointer.id { return }
  @press = none
  if @aim is not none {
    order_tow()
  } else if held.is_drag or held.clicked is none {
    let_go()
  } else {
    @chosen_id = held.clicked
  }
}

// The pointer has left the map, or the browser has taken it over.
pub fn pointer_lost(id: Int) {
  if @press is some(held) and held.pointer.id != id { return }
  (@press, @hover, @target) = (none, none, none)
}

// Goes round the bergs in the order of the sailings that they threaten.
pub fn choose_next() {
  ids = game.season.ice.bergs
    .sorted_by(berg => game.lookout.threat(game.season, berg) else Int.max_value())
    .map(berg => berg.id)
  next = (ids.find_where(id => id == @chosen_id) else -1) + 1
  let_go()
  @chosen_id = if next < ids.size { ids[next] } else { ids.first() }
}

pub fn nudge_aim(step: Point) {
  berg = @chosen else return
  nudged = (@target else berg.place).plus(step)
  if is_on_map(nudged) { @target = nudged }
}

pub fn order_tow() {
  game.order_tow(@chosen?.id else return, @aim else return)
  let_go()
}

pub fn let_go() {
  (@chosen_id, @press, @hover, @target, @last_nearest) = (none, none, none, none, none)
}
