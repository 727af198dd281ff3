// Works out everything that a chart implies.
part proofs/solver

import ./chart { Chart, fits, is_inherited, is_inherited_by, matches_coat }
import ./family {
  Family, HareId, Litter, are_litters_of, end_of, is_litter_of, link, newcomer, reach,
}
import ./gene { Pair, gives_coat, has_one_from_each }

// Returns, for each hare, exactly the pairs that it has in some history that fits the chart.
pub fn possible_pairs(chart: Chart) -> List<List<Pair>> {
  claim result.size == chart.coats.size

  // Nothing that's possible is ruled out, however unlikely it is.
  claim every history: List<Pair> {
    if fits(chart, history) { includes_history(result, history) }
  }

  // Nothing that's impossible is left in.
  claim every id, pairs in result {
    every pair in pairs { is_possible(chart, id, pair) }
  }

  all_pairs = chart.gene.pairs()
  var options = chart.coats.map(
    coat => all_pairs.filter(pair => coat is none or coat == chart.gene.coat_of(pair))
  )

  // The litters form a tree, so a sweep up it and back down carries every clue to every hare.
  litters = chart.family.litters()
  for at, litter in reverse litters {
    // Whichever option a finished litter's link has, the rest of that litter can go with it.
    invariant every done in at..litters.size { suits_link(litters[done], options) }

    spec before = options
    narrow(chart, litter, edit options)
    prove every done in at + 1..litters.size { suits_link(litters[done], options) } by {
      link_stays_suited(chart.family, litters[done], before, options)
    }
  }

  for at, litter in litters {
    // On the way down, that becomes true of every member.
    invariant every done in 0..at { suits_all(litters[done], options) }
    invariant every later in at..litters.size { suits_link(litters[later], options) }

    spec before = options
    narrow(chart, litter, edit options)
    prove every done in 0..at { suits_all(litters[done], options) } by {
      all_stay_suited(chart.family, litters[done], before, options)
    }

    prove every later in at + 1..litters.size { suits_link(litters[later], options) } by {
      link_stays_suited(chart.family, litters[later], before, options)
    }
  }

  prove every id, pairs in options {
    every pair in pairs { is_possible(chart, id, pair) }
  } by {
    options_are_possible(chart, litters, options, id)
  }

  options
}

// Leaves each member of the litter with just the options that the rest of it allows.
fn narrow(chart: Chart, litter: Litter, edit options: [List<Pair>]) {
  proved require is_litter_of(chart.family, litter) and is_sound_for(chart, options)
  claim is_sound_for(chart, options) and suits_all(litter, options)
  claim is_narrowed_by(litter, old options, options)

  members = litter.members()
  proof members_are_listed(chart.family, litter)
  for at, member in members {
    invariant is_sound_for(chart, options) and is_narrowed_by(litter, old options, options)
    invariant every done in 0..at { suits_member(litter, options, members[done]) }

    spec before = options
    options[member] = suited_options(chart, litter, options, member)
    proof narrowing_loses_nothing(chart.family, litter, before, options, member)
  }
}

// Returns those of the member's options that the rest of the litter allows. The litter may have
// just some of its young, and the options may come from just some of the coats, as in an argument's
// step. It's inline because the solver spends most of its time here.
pub inline fn suited_options(
  chart: Chart,
  litter: Litter,
  options: [List<Pair>],
  member: HareId,
) -> List<Pair> {
  proved require options.size == chart.coats.size and member < options.size
  proved require litter.is_part_of(chart.family)
  claim every pair in result {
    options[member].has(pair) and is_suited(litter, options, member, pair)
  }

  claim every pair in options[member] {
    if is_suited(litter, options, member, pair) { result.has(pair) }
  }

  claim every history: List<Pair> {
    if is_inherited(chart.gene, chart.family, history) and includes_history(options, history) {
      result.has(history[member])
    }
  }

  // A history's own mother and father are a match that suits it.
  prove every history: List<Pair> {
    if is_inherited(chart.gene, chart.family, history) and includes_history(options, history) {
      suits(
        litter,
        options,
        member,
        history[member],
        history[litter.parents.mother],
        history[litter.parents.father],
      )
    }
  }

  options[member].filter(pair => has_parents_for(litter, options, member, pair))
}

// Looks for pairs for the mother and the father that could give the whole litter, if `member` has
// `pair`. Looking at one young hare at a time would miss what they only imply together.
inline fn has_parents_for(
  litter: Litter,
  options: [List<Pair>],
  member: HareId,
  pair: Pair,
) -> Bool {
  proved require litter.parents.mother < options.size and litter.parents.father < options.size
  proved require every id in litter.young { id < options.size }
  proved require member < options.size and options[member].has(pair)
  claim result == is_suited(litter, options, member, pair)

  only = [pair]
  (mother_id, father_id) = (litter.parents.mother, litter.parents.father)
  mothers = if member == mother_id { only[..] } else { options[mother_id][..] }
  fathers = if member == father_id { only[..] } else { options[father_id][..] }
  is_young = litter.young.has(member)
  for at, mother in mothers {
    invariant every tried in mothers[..at] {
      every father in fathers { not suits(litter, options, member, pair, tried, father) }
    }

    // With many versions, it pays to rule a mother out before trying her with every father.
    if is_young and not pair.shares_version(mother) { continue }
    if not litter.young.all(id => options[id].any(each => each.shares_version(mother))) { continue }
    for father in fathers {
      if is_young and not pair.can_come_from(mother, father) { continue }
      if litter.young.all(id => options[id].any(each => each.can_come_from(mother, father))) {
        return true
      }
    }
  }

  false
}

// Each hare's pair in the history is among its options.
pub spec fn includes_history(options: [List<Pair>], history: [Pair]) -> Bool {
  options.size == history.size and every id in 0..history.size { options[id].has(history[id]) }
}

pub spec fn is_possible(chart: Chart, id: Int, pair: Pair) -> Bool {
  any history: List<Pair> { fits(chart, history) and history.get(id) == some(pair) }
}
