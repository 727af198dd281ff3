// A choice of some of a litter's young, for a move that weighs them together.
import ./breeding { largest_litter }
import ./family { Family, HareId, Litter }

// Bit n of `chosen` stands for the hare that's n places after `eldest`. A list here would make
// every move slower to copy.
pub data Siblings { eldest: HareId, chosen: u8 }

const most_siblings = 8

// `chosen` has a bit for each of them, and that's enough for any litter that's bred.
claim (1 << most_siblings) - 1 == u8.max_value() and largest_litter <= most_siblings

// Returns every way to choose some of the young.
pub fn groups_of(litter: Litter) -> List<Siblings> {
  require litter.young.size <= most_siblings

  List.filled_by(1 << litter.young.size, bits => Siblings {
    eldest: litter.young[0],
    chosen: u8(bits),
  })
}

pub fn Siblings.ids(self) -> List<HareId> {
  var ids = List<HareId>()
  for at in 0..most_siblings {
    if ((@chosen >> at) & 1) == 1 { ids.push(@eldest + at) }
  }

  ids
}

// Returns their litter, without its other young.
pub fn Siblings.litter(self, hares: Family) -> Litter {
  parents = hares.hares[@eldest].parents else panic("siblings have parents")
  Litter { parents, young: @ids() }
}
