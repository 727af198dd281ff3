// Works out everything that a chart implies.
import ./chart { Chart, fits }
import ./family { HareId, Litter, is_litter_of }
import ./gene { Pair, has_one_from_each }

// Returns, for each hare, exactly the pairs that it has in some history that fits the chart.
pub fn possible_pairs(chart: Chart) -> List<List<Pair>> {
  claim result.size == chart.coats.size

  // Nothing that's possible is ruled out, however unlikely it is.
  claim every history: List<Pair> {
    if fits(chart, history) { covers(result, history) }
  }

  // Nothing that's impossible is left in.
  claim every id, pairs in result {
    every pair in pairs { is_possible(chart, id, pair) }
  }

  // The litters form a tree, so a sweep up it and back down carries every clue to every hare.
  litters = chart.family.litters()
  sweep = litters.reversed() + litters
  options = narrowed(chart, sweep)
  for id, pairs in options {
    invariant every done in 0..id {
      every pair in options[done] { is_possible(chart, done, pair) }
    }

    for at, pair in pairs {
      invariant every done in pairs[..at] { is_possible(chart, id, done) }

      example = example_history(sweep, options, id, pair)
      if not chart.allows(example) or example[id] != pair {
        panic("a pair was left with no history")
      }
    }
  }

  options
}

fn narrowed(chart: Chart, sweep: [Litter]) -> List<List<Pair>> {
  proved require every litter in sweep { is_litter_of(chart.family, litter) }
  claim result.size == chart.coats.size
  claim every history: List<Pair> {
    if fits(chart, history) { covers(result, history) }
  }

  all_pairs = chart.gene.pairs()
  var options = chart.coats.map(
    coat => all_pairs.filter(pair => coat is none or coat == chart.gene.coat_of(pair))
  )
  for litter in sweep {
    // No litter ever removes a pair that some history uses.
    invariant every history: List<Pair> {
      if fits(chart, history) { covers(options, history) }
    }

    for id in litter.members() { options[id] = suiting_litter(chart, litter, options, id) }
  }

  options
}

// Returns those of the member's options that the rest of the litter allows.
fn suiting_litter(
  chart: Chart,
  litter: Litter,
  options: [List<Pair>],
  member: HareId,
) -> List<Pair> {
  proved require is_litter_of(chart.family, litter) and member < options.size
  proved require options.size == chart.coats.size
  claim every history: List<Pair> {
    if fits(chart, history) and covers(options, history) { result.has(history[member]) }
  }

  kept = options[member].filter(pair => parents_for(litter, options, member, pair) is not none)
  prove every pair in options[member] {
    if is_suited(litter, options, member, pair) { kept.has(pair) }
  }

  kept
}

// Returns pairs for the mother and the father that could give the whole litter, if `member` has
// `pair`. Looking at one young hare at a time would miss what they only imply together.
fn parents_for(litter: Litter, options: [List<Pair>], member: HareId, pair: Pair) -> (Pair, Pair)? {
  proved require litter.parents.mother < options.size and litter.parents.father < options.size
  proved require every id in litter.young { id < options.size }
  claim if is_suited(litter, options, member, pair) { result is not none }

  is_young = litter.young.has(member)
  for mother in options[litter.parents.mother] {
    if member == litter.parents.mother and mother != pair { continue }
    for father in options[litter.parents.father] {
      if member == litter.parents.father and father != pair { continue }
      if is_young and not pair.can_come_from(mother, father) { continue }
      if litter.young.all(id => options[id].any(each => each.can_come_from(mother, father))) {
        return (mother, father)
      }
    }
  }

  none
}

// Builds a history in which `start` has `pair`, by spreading out from it a litter at a time.
fn example_history(
  sweep: [Litter],
  options: [List<Pair>],
  start: HareId,
  pair: Pair,
) -> List<Pair> {
  var history = List<Pair?>.filled(options.size, none)
  history[start] = pair
  for litter in sweep {
    [member] = litter.members().filter(id => history[id] is not none) else continue
    known = history[member] else panic("it was just found to have a pair")
    (mother, father) = parents_for(litter, options, member, known)
      else panic("each pair that's left suits the hare's litters")
    history[litter.parents.mother] = mother
    history[litter.parents.father] = father
    for id in litter.young {
      if id == member { continue }
      history[id] = options[id].first_where(each => each.can_come_from(mother, father))
    }
  }

  history.map(each => each else panic("the sweep reaches every hare"))
}

// Each hare's pair in the history is among its options.
pub spec fn covers(options: [List<Pair>], history: [Pair]) -> Bool {
  options.size == history.size and every id in 0..history.size { options[id].has(history[id]) }
}

pub spec fn is_possible(chart: Chart, id: Int, pair: Pair) -> Bool {
  any history: List<Pair> { fits(chart, history) and history.get(id) == some(pair) }
}

spec fn is_suited(litter: Litter, options: [List<Pair>], member: HareId, pair: Pair) -> Bool {
  litter.parents.mother < options.size
    and litter.parents.father < options.size
    and any mother in options[litter.parents.mother] {
      any father in options[litter.parents.father] {
        suits(litter, options, member, pair, mother, father)
      }
    }
}

spec fn suits(
  litter: Litter,
  options: [List<Pair>],
  member: HareId,
  pair: Pair,
  mother: Pair,
  father: Pair,
) -> Bool {
  (member != litter.parents.mother or mother == pair)
    and (member != litter.parents.father or father == pair)
    and (not litter.young.has(member) or has_one_from_each(pair, mother, father))
    and every id in litter.young {
      id < options.size and any each in options[id] { has_one_from_each(each, mother, father) }
    }
}
