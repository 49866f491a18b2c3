// Finds contour lines by marching squares.
import ../rules/fjord
import ./surface { Spot }

const spacing = 16.0

// The grid runs two cells past each edge of the map, so that the loops close out of sight.
const margin = 2
const columns = (fjord.length / spacing).to_int_clamped() + 2 * margin + 1
const rows = (fjord.breadth / spacing).to_int_clamped() + 2 * margin + 1

// A side of a cell, as the index of its corner that's inside the contour, and the one outside it.
type Crossing = (Int, Int)

// A value for every corner of the grid, row by row.
pub type Field { values: List<F64> }

pub fn Field.new(value_at: fn(Spot) -> F64) -> Field {
  Field {
    values: List.filled_by(columns * rows, corner => {
      is_inner = 0 < corner % columns < columns - 1 and 0 < corner / columns < rows - 1
      if is_inner { value_at(spot_of(corner)) } else { -1e9 }
    }),
  }
}

fn spot_of(corner: Int) -> Spot {
  Spot(F64(corner % columns - margin), F64(corner / columns - margin)) * spacing
}

// Returns closed loops round everything that's at least `level`.
pub fn Field.loops(self, level: F64) -> List<List<Spot>> {
  var links = @links(level), loops = List<List<Spot>>()
  for start in links.keys() {
    var corners: List<Spot> = [@where_crossed(start, level)], crossing = start
    while links.swap_remove(crossing) is some(next) {
      corners.push(@where_crossed(next, level))
      crossing = next
    }

    if corners.size > 1 { loops.push(corners) }
  }

  loops
}

// For each side that the contour enters a cell by, finds the side that it leaves by.
fn Field.links(self, level: F64) -> Map<Crossing, Crossing> {
  var links = Map<Crossing, Crossing>()
  for first in 0..columns * (rows - 1) - 1 {
    cell = [first, first + 1, first + columns + 1, first + columns]
    for side in 0..4 {
      (inside, outside) = (cell[side], cell[(side + 1) % 4])
      if @values[inside] < level or @values[outside] >= level { continue }
      var back_in = side + 2
      while @values[cell[back_in % 4]] < level { back_in += 1 }
      links[(inside, outside)] = (cell[back_in % 4], cell[(back_in - 1) % 4])
    }
  }

  links
}

fn Field.where_crossed(self, crossing: Crossing, level: F64) -> Spot {
  (inside, outside) = crossing
  share = (@values[inside] - level) / (@values[inside] - @values[outside])
  spot_of(inside) * (1.0 - share) + spot_of(outside) * share
}

test "a cone's contour is one closed circle" {
  loops = Field(spot => -(spot.x - 900.0).hypot(spot.y - 700.0)).loops(-300.0)
  expect loops.size == 1 and loops[0].first() == loops[0].last()
  expect loops[0].all(spot => (spot.x - 900.0).hypot(spot.y - 700.0).is_near(300.0, 0.5))
}
