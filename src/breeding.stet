// Breeds a family at random, and hides some of its coats.
import random { Rng }
import ./chart { Chart, fits, is_inherited, is_inherited_by }
import ./family { Family, Sex, has_litter }
import ./gene { Coat, Gene, Pair, Version }

// The time that a puzzle takes grows with the square of its generations.
pub type Generations = Int where 2 <= it <= 100, "has to be from 2 to 100"
pub type Percent = Int where 0 <= it <= 100, "has to be from 0 to 100"

// With these, a chart keeps to about the width of a page.
const litters_per_generation = 2
const smallest_litter = 2
pub const largest_litter = 4

pub fn random_family(generations: Generations, edit rng: Rng) -> Family {
  claim every hare in result.hares { hare.generation < generations }

  var hares = Family(random_sex(edit rng))
  for generation in 0..generations - 1 {
    invariant every hare in hares.hares { hare.generation <= generation }

    adults = hares.ids().filter(id => hares.hares[id].generation == generation)
    parents = rng.sample(adults, litters_per_generation).sorted()

    // No hare is drawn twice, so none gets a second litter.
    prove every one in 0..parents.size {
      every other in 0..one { parents[one] != parents[other] }
    }

    for at, parent in parents {
      invariant every hare in hares.hares { hare.generation <= generation + 1 }
      invariant every later in at..parents.size {
        parents[later] < hares.hares.size
          and hares.hares[parents[later]].generation == generation
          and not has_litter(hares, parents[later])
      }

      size = rng.between(smallest_litter, largest_litter)
      hares.add_litter(parent, List.filled_by(size, _ => random_sex(edit rng)))
    }
  }

  hares
}

pub fn random_history(coat_gene: Gene, hares: Family, edit rng: Rng) -> List<Pair> {
  claim is_inherited(coat_gene, hares, result)

  var history = List<Pair>()
  for hare in hares.hares {
    history.push(match hare.parents {
      some(parents) => Pair(
        random_copy(history[parents.mother], edit rng),
        random_copy(history[parents.father], edit rng),
      )
      none => Pair(rng.below(coat_gene.labels.size), rng.below(coat_gene.labels.size))
    })
  }

  history
}

// Returns the history's chart, with that share of its coats hidden, to the nearest hare.
pub fn hide_coats(
  coat_gene: Gene,
  hares: Family,
  history: [Pair],
  share: Percent,
  edit rng: Rng,
) -> Chart {
  proved require is_inherited(coat_gene, hares, history)
  claim fits(result, history)
  claim identical(result.gene, coat_gene) and identical(result.family, hares)

  hidden = Set.of(rng.sample(hares.ids(), (history.size * share + 50) / 100))
  var coats = List<Coat?>()
  for id, pair in history {
    coats.push(if hidden.has(id) { none } else { some(coat_gene.coat_of(pair)) })
  }

  Chart { gene: coat_gene, family: hares, coats }
}

fn random_sex(edit rng: Rng) -> Sex {
  if rng.below(2) == 0 { :doe } else { :buck }
}

fn random_copy(pair: Pair, edit rng: Rng) -> Version {
  if rng.below(2) == 0 { pair.first } else { pair.second }
}
