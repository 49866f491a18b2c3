// Which berg a pointer picks, where there may be several under it.
import ./rules/berg { Berg }
import ./rules/point { Point }
import ./rules/season { Season }

// A pointer over the map. It hits a berg if it's within `slack` centimeters of its edge.
pub data Pointer { id: Int, place: Point, slack: Int }

pub fn Pointer.hits(self, berg: Berg) -> Bool {
  berg.place.distance_to(@place) <= berg.radius() + @slack
}

// The nearest comes first. Of equally near ones, that's one with no order, and then the lowest.
pub fn Pointer.bergs_under(self, season: Season) -> List<Berg> {
  season.ice.bergs
    .filter(berg => @hits(berg))
    .sorted_by(berg => (berg.place.distance_to(@place), season.fleet.orders.has(berg.id), berg.id))
}

// Clicks in one place go round the bergs there. The first chooses the nearest, each further one
// chooses the next, and one after the last lets go.
pub type Round { last_nearest: Int? = none }

pub fn Round.new() -> Round { Round {} }

// Returns the berg that a click chooses, or none if it lets go. `under` has the bergs under it, in
// their order, and `chosen` is the one that was chosen before it.
pub fn Round.click(edit self, under: [Int], chosen: Int?) -> Int? {
  nearest = under.first()

  // Bergs drift and fingers wander, so two clicks count as in one place if the same berg is
  // nearest.
  is_same_place = nearest == @last_nearest
  @last_nearest = nearest

  // A click that's nearest to the chosen berg goes on from it, however that came to be chosen.
  goes_on = is_same_place or nearest == chosen
  if goes_on and under.find_where(id => id == chosen) is some(at) {
    under.get(at + 1)
  } else {
    nearest
  }
}
