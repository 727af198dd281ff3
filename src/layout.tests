import random
import ./breeding
import ./samples { family_of }

expect columns(family_of([(0, 3)])) == [2, 6, 0, 4, 8]

type FewGenerations = Int where 2 <= it <= 12

test "no hares overlap, and no lines cross" (seed: Int, generations: FewGenerations) {
  var rng = random.new(seed)
  hares = breeding.random_family(generations, edit rng)
  placed = columns(hares)
  for one, hare in hares.hares {
    for other in 0..one {
      if hares.hares[other].generation != hare.generation { continue }
      expect (placed[one] - placed[other]).abs() >= slot
    }
  }

  litters = hares.litters()
  for litter in litters {
    (mother, father) = (placed[litter.parents.mother], placed[litter.parents.father])
    young = litter.young.map(id => placed[id])
    (first, last) = (young[0], young[young.size - 1])
    expect (mother - father).abs() == slot
    expect young.is_sorted() and first <= (mother + father) / 2 <= last

    // No cousin stands under this litter's bar.
    for id, hare in hares.hares {
      if hare.generation != hares.hares[litter.young[0]].generation { continue }
      if hare.parents is not none and first <= placed[id] <= last { expect litter.young.has(id) }
    }
  }
}
