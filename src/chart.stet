// What a student sees, and what it means for a family history to be consistent with it. A history
// is a list that has each hare's pair.
import ./family { Family, HareId, is_in_order }
import ./gene { Coat, Gene, Pair, gives_coat, has_one_from_each }

// A hidden coat is none. A chart doesn't hold the history that was bred, so nothing that's worked
// out or drawn from a chart can depend on it.
pub data Chart { gene: Gene, family: Family, coats: List<Coat?> }
  where coats.size == family.hares.size

// Returns those of the named hares whose coats are shown, once each and in the key's order.
pub fn Chart.shown_among(self, named: [HareId]) -> List<HareId> {
  claim every id: HareId {
    result.has(id) == (named.has(id) and id < @coats.size and @coats[id] is not none)
  }

  claim is_in_order(result)

  @family.ids().filter(id => named.has(id) and @coats[id] is not none)
}

pub fn Chart.hiding(self, hares: [HareId]) -> Chart {
  claim is_covered_by(self, hares, result)
  claim every history: List<Pair> {
    if fits(self, history) { fits(result, history) }
  }

  Chart { ..self, coats: @family.ids().map(id => if hares.has(id) { none } else { @coats[id] }) }
}

// This lets tests try out `fits`, on which the other claims rest.
pub fn Chart.allows(self, history: [Pair]) -> Bool {
  claim result == fits(self, history)

  if history.size != @coats.size { return false }
  for id, pair in history {
    if pair.second >= @gene.labels.size { return false }
    if @coats[id] is some(coat) and @gene.coat_of(pair) != coat { return false }
    if @family.hares[id].parents is some(parents) {
      if not pair.can_come_from(history[parents.mother], history[parents.father]) { return false }
    }
  }

  true
}

// The history obeys the rule of inheritance, and gives every coat that the chart shows. How likely
// it is plays no part.
pub spec fn fits(chart: Chart, history: [Pair]) -> Bool {
  is_inherited(chart.gene, chart.family, history)
    and every id in 0..history.size { matches_coat(chart, history, id) }
}

// The hares' coats are hidden, and nothing else differs.
pub spec fn is_covered_by(plain: Chart, hares: [HareId], covered: Chart) -> Bool {
  identical(covered.gene, plain.gene)
    and identical(covered.family, plain.family)
    and every id, coat in covered.coats {
      if hares.has(id) { coat is none } else { coat == plain.coats[id] }
    }
}

pub spec fn is_inherited(gene: Gene, family: Family, history: [Pair]) -> Bool {
  history.size == family.hares.size
    and every id in 0..history.size { is_inherited_by(gene, family, history, id) }
}

pub spec fn is_inherited_by(gene: Gene, family: Family, history: [Pair], id: Int) -> Bool {
  if id < 0 or id >= history.size or id >= family.hares.size { return false }
  if history[id].second >= gene.labels.size { return false }
  parents = family.hares[id].parents else return true
  parents.mother < id
    and parents.father < id
    and has_one_from_each(history[id], history[parents.mother], history[parents.father])
}

pub spec fn matches_coat(chart: Chart, history: [Pair], id: Int) -> Bool {
  if id < 0 or id >= history.size or id >= chart.coats.size { return false }
  coat = chart.coats[id] else return true
  gives_coat(chart.gene, history[id], coat)
}
