// Places a family's hares from left to right, with each litter centered below its parents.
import ./family { Family, HareId, Litter }

// Neighbors in a row are at least this many columns apart.
pub const slot = 4

// Where the members of one branch stand, relative to each other.
type Places = Map<HareId, Int>

// Returns each hare's column. The leftmost is 0.
pub fn columns(hares: Family) -> List<Int> {
  places = branch(hares, hares.litters(), 0, mate_on_left: false)
  leftmost = places.values().min() else panic("a branch has its own hare")
  hares.ids().map(id => places[id] - leftmost)
}

// Places the hare at column 0, with its mate and all of their descendants.
fn branch(hares: Family, litters: [Litter], id: HareId, mate_on_left: Bool) -> Places {
  var places = Map.of_pairs([(id, 0)])
  sex = hares.hares[id].sex
  litter = litters.first_where(each => each.parents.parent(sex) == id) else return places
  mate_column = if mate_on_left { -slot } else { slot }
  places[litter.parents.parent(sex.opposite())] = mate_column

  // Mates stand on the outer side, which keeps brothers and sisters close together.
  var below = Places()
  for at, young in litter.young {
    next = branch(hares, litters, young, mate_on_left: 2 * at + 1 < litter.young.size)
    add_shifted(edit below, next, clearance(hares, below, next, young))
  }

  middle = (below[litter.young[0]] + below[litter.young[litter.young.size - 1]]) / 2
  add_shifted(edit places, below, mate_column / 2 - middle)
  places
}

// Returns how far to shift `right`, the branch of `top`, so that it clears `left` in every row.
fn clearance(hares: Family, left: Places, right: Places, top: HareId) -> Int {
  var row_ends = Map<Size, Int>()
  for id, column in left {
    edit end = row_ends.get_or_insert(hares.hares[id].generation, column)
    end = max(end, column)
  }

  var shift = 0
  for id, column in right {
    generation = hares.hares[id].generation
    end = row_ends.get(generation) else continue
    gap = if generation == hares.hares[top].generation { slot } else { slot + 1 }  // for cousins
    shift = max(shift, end + gap - column)
  }

  shift
}

fn add_shifted(edit places: Places, more: Places, shift: Int) {
  for id, column in more { places[id] = column + shift }
}
