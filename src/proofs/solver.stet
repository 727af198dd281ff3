// Why every pair that the solver leaves is really possible. The sweep up makes each litter suit all
// the options of its link, and the sweep down makes it suit all those of every member. Litters
// share only their links, so a history can then be built a litter at a time.
part of solver

// Every option gives its hare's coat, and no pair that a history uses is missing.
spec fn is_sound_for(chart: Chart, options: [List<Pair>]) -> Bool {
  options.size == chart.coats.size and give_coats(chart, options) and every history: List<Pair> {
    if fits(chart, history) { includes_history(options, history) }
  }
}

spec fn give_coats(chart: Chart, options: [List<Pair>]) -> Bool {
  options.size == chart.coats.size and every id, pairs in options {
    every pair in pairs {
      pair.second < chart.gene.labels.size
        and if chart.coats[id] is some(coat) { gives_coat(chart.gene, pair, coat) }
    }
  }
}

spec fn is_subset(pairs: [Pair], others: [Pair]) -> Bool {
  every pair in pairs { others.has(pair) }
}

spec fn is_member(litter: Litter, id: Int) -> Bool {
  id == link(litter.parents) or newcomer(litter.parents) <= id < end_of(litter)
}

// Only the litter's members have lost options, and its link has lost none if they all suited it.
spec fn is_narrowed_by(litter: Litter, before: [List<Pair>], after: [List<Pair>]) -> Bool {
  before.size == after.size
    and link(litter.parents) < before.size
    and (every id in 0..before.size {
      is_subset(after[id], before[id]) and (is_member(litter, id) or after[id] == before[id])
    })
    and if suits_link(litter, before) {
      suits_link(litter, after)
        and is_subset(before[link(litter.parents)], after[link(litter.parents)])
    }
}

spec fn suits_all(litter: Litter, options: [List<Pair>]) -> Bool {
  every id in 0..options.size {
    if is_member(litter, id) { suits_member(litter, options, id) }
  }
}

spec fn suits_link(litter: Litter, options: [List<Pair>]) -> Bool {
  suits_member(litter, options, link(litter.parents))
}

spec fn suits_member(litter: Litter, options: [List<Pair>], member: HareId) -> Bool {
  member < options.size
    and every pair in options[member] { is_suited(litter, options, member, pair) }
}

// The rest of the litter has options that go with `member` having `pair`.
spec fn is_suited(litter: Litter, options: [List<Pair>], member: HareId, pair: Pair) -> Bool {
  litter.parents.mother < options.size
    and litter.parents.father < options.size
    and any mother in options[litter.parents.mother] {
      any father in options[litter.parents.father] {
        suits(litter, options, member, pair, mother, father)
      }
    }
}

spec fn suits(
  litter: Litter,
  options: [List<Pair>],
  member: HareId,
  pair: Pair,
  mother: Pair,
  father: Pair,
) -> Bool {
  (member != litter.parents.mother or mother == pair)
    and (member != litter.parents.father or father == pair)
    and (not litter.young.has(member) or has_one_from_each(pair, mother, father))
    and every id in litter.young {
      id < options.size and any each in options[id] { has_one_from_each(each, mother, father) }
    }
}

proof fn members_are_listed(hares: Family, litter: Litter) {
  require is_litter_of(hares, litter)
  claim if litter.members() returns members {
    every id in 0..hares.hares.size { is_member(litter, id) == members.has(id) }
  }

  prove every id in newcomer(litter.parents) + 1..end_of(litter) {
    litter.young[id - newcomer(litter.parents) - 1] == id
  }
}

// Dropping a member's unsuited options takes nothing from the options of the others.
proof fn narrowing_loses_nothing(
  hares: Family,
  litter: Litter,
  before: [List<Pair>],
  after: [List<Pair>],
  member: HareId,
) {
  require is_litter_of(hares, litter)
    and before.size == hares.hares.size
    and after.size == before.size
  require member < before.size and is_member(litter, member)
  require every id in 0..before.size {
    if id != member { after[id] == before[id] }
  }

  require every pair in before[member] {
    if is_suited(litter, before, member, pair) { after[member].has(pair) }
  }

  require every pair in after[member] {
    before[member].has(pair) and is_suited(litter, before, member, pair)
  }

  claim suits_member(litter, after, member)
  claim every id in 0..before.size { is_subset(after[id], before[id]) }
  claim every id in 0..before.size {
    if suits_member(litter, before, id) { suits_member(litter, after, id) }
  }

  prove every id in 0..before.size {
    every pair in before[id] {
      if is_suited(litter, before, id, pair) { is_suited(litter, after, id, pair) }
    }
  }
}

proof fn link_stays_suited(
  hares: Family,
  litter: Litter,
  before: [List<Pair>],
  after: [List<Pair>],
) {
  require is_litter_of(hares, litter)
    and before.size == hares.hares.size
    and after.size == before.size
  require suits_link(litter, before)
  require is_subset(after[link(litter.parents)], before[link(litter.parents)])
  require every id in newcomer(litter.parents)..end_of(litter) { after[id] == before[id] }
  claim suits_link(litter, after)
}

proof fn all_stay_suited(hares: Family, litter: Litter, before: [List<Pair>], after: [List<Pair>]) {
  require is_litter_of(hares, litter)
    and before.size == hares.hares.size
    and after.size == before.size
  require suits_all(litter, before)
  require every id in 0..end_of(litter) {
    is_subset(after[id], before[id]) and is_subset(before[id], after[id])
  }

  claim suits_all(litter, after)

  // This step makes the proof quicker.
  prove every id in 0..end_of(litter) {
    every pair in before[id] {
      if is_suited(litter, before, id, pair) { is_suited(litter, after, id, pair) }
    }
  }
}

proof fn options_are_possible(chart: Chart, litters: [Litter], options: [List<Pair>], id: Int) {
  require are_litters_of(chart.family, litters) and reach(litters) == chart.coats.size
  require give_coats(chart, options) and every litter in litters { suits_all(litter, options) }
  require 0 <= id < options.size
  claim every pair in options[id] { is_possible(chart, id, pair) }

  prove every pair in options[id] { is_possible(chart, id, pair) } by {
    history_is_right(chart, litters, options, id, pair)
    spec history = history_with(litters, options, id, pair)
    is_a_witness(chart, options, history, id)
  }
}

proof fn is_a_witness(chart: Chart, options: [List<Pair>], history: [Pair], id: Int) {
  require give_coats(chart, options) and is_start_of_history(chart, options, history)
  require history.size == chart.coats.size and 0 <= id < history.size
  claim is_possible(chart, id, history[id])
}

// The first few hares have pairs from among their options, and obey the rule of inheritance.
spec fn is_start_of_history(chart: Chart, options: [List<Pair>], history: [Pair]) -> Bool {
  history.size <= options.size and every id in 0..history.size {
    options[id].has(history[id]) and is_inherited_by(chart.gene, chart.family, history, id)
  }
}

// Gives a pair to each hare of these litters, and `pair` to the hare `id`.
spec fn history_with(litters: [Litter], options: [List<Pair>], id: HareId, pair: Pair) -> [Pair] {
  last = litters.last() else return [pair]
  earlier = litters[..litters.size - 1]
  if id < newcomer(last.parents) {
    history = history_with(earlier, options, id, pair)
    return history
      + added_by(last, options, link(last.parents), history.get(link(last.parents)) else pair)
  }

  linking = parent_with(last, options, id, pair, link(last.parents))
  history_with(earlier, options, link(last.parents), linking) + added_by(last, options, id, pair)
}

// A pair for one parent that lets `member` have `pair`.
spec fn parent_with(
  litter: Litter,
  options: [List<Pair>],
  member: HareId,
  pair: Pair,
  parent: Int,
) -> Pair {
  opaque
  mothers = options.get(litter.parents.mother) else return pair
  fathers = options.get(litter.parents.father) else return pair
  mother = mothers.first_where(
    one => fathers.any(other => suits(litter, options, member, pair, one, other))
  ) else return pair
  if parent == litter.parents.mother { return mother }
  fathers.first_where(father => suits(litter, options, member, pair, mother, father)) else pair
}

// Pairs for the litter's newcomer and its young that let `member` have `pair`.
spec fn added_by(litter: Litter, options: [List<Pair>], member: HareId, pair: Pair) -> [Pair] {
  opaque
  mother = parent_with(litter, options, member, pair, litter.parents.mother)
  father = parent_with(litter, options, member, pair, litter.parents.father)
  [parent_with(litter, options, member, pair, newcomer(litter.parents))]
    + litter.young.map(id => if id == member {
      pair
    } else {
      options.get(id)?.first_where(each => has_one_from_each(each, mother, father)) else pair
    })
}

proof fn parents_are_right(
  hares: Family,
  litter: Litter,
  options: [List<Pair>],
  member: HareId,
  pair: Pair,
) {
  require is_litter_of(hares, litter)
    and options.size == hares.hares.size
    and is_suited(litter, options, member, pair)

  spec mother = parent_with(litter, options, member, pair, litter.parents.mother)
  spec father = parent_with(litter, options, member, pair, litter.parents.father)
  claim options[litter.parents.mother].has(mother) and options[litter.parents.father].has(father)
  claim suits(litter, options, member, pair, mother, father)
}

// Given a history of the earlier hares that agrees on the link, one more litter can be added.
proof fn litter_extends(
  chart: Chart,
  litter: Litter,
  options: [List<Pair>],
  history: [Pair],
  member: HareId,
  pair: Pair,
) {
  require is_litter_of(chart.family, litter) and give_coats(chart, options)
  require is_member(litter, member)
    and options[member].has(pair)
    and is_suited(litter, options, member, pair)
  require is_start_of_history(chart, options, history) and history.size == newcomer(litter.parents)
  require history[link(litter.parents)]
    == parent_with(litter, options, member, pair, link(litter.parents))

  spec longer = history + added_by(litter, options, member, pair)
  claim longer.size == end_of(litter) and longer[member] == pair
  claim is_start_of_history(chart, options, longer)

  parents_are_right(chart.family, litter, options, member, pair)
  spec mother = parent_with(litter, options, member, pair, litter.parents.mother)
  spec father = parent_with(litter, options, member, pair, litter.parents.father)
  prove longer.size == end_of(litter)
  prove longer[litter.parents.mother] == mother and longer[litter.parents.father] == father
  prove every id in history.size + 1..longer.size { litter.young[id - history.size - 1] == id }
}

proof fn history_is_right(
  chart: Chart,
  litters: [Litter],
  options: [List<Pair>],
  id: Int,
  pair: Pair,
) {
  require are_litters_of(chart.family, litters) and give_coats(chart, options)
  require every litter in litters { suits_all(litter, options) }
  require 0 <= id < reach(litters) and options[id].has(pair)

  spec history = history_with(litters, options, id, pair)
  claim history.size == reach(litters) and history[id] == pair
  claim is_start_of_history(chart, options, history)

  if litters.last() is some(last) {
    earlier = litters[..litters.size - 1]
    joint = link(last.parents)
    if id < newcomer(last.parents) {
      history_is_right(chart, earlier, options, id, pair)
      start = history_with(earlier, options, id, pair)
      parents_are_right(chart.family, last, options, joint, start[joint])
      litter_extends(chart, last, options, start, joint, start[joint])
    } else {
      linking = parent_with(last, options, id, pair, joint)
      history_is_right(chart, earlier, options, joint, linking)
      litter_extends(chart, last, options, history_with(earlier, options, joint, linking), id, pair)
    }
  }
}
