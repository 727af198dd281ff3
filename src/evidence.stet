// Finds a question's proofs: the sets of shown coats that settle it with none to spare.
import ./chart { Chart }
import ./family { HareId, is_in_order }
import ./reasoning { Solution }
import ./settling { counted, counts, is_settled_by, is_within, order_is_unique, settles, without }

// The hares are in the key's order.
pub type Proof = List<HareId>

// Returns every proof, with the shortest first, or some `most + 1` of them if there are more.
pub fn proofs(chart: Chart, solution: Solution, most: Size) -> List<Proof> {
  claim are_different_proofs(chart, solution, result)
  claim if result.size <= most {
    every coats: Proof {
      if is_proof(chart, solution, coats) { result.has(coats) }
    }
  }

  var found = List<Proof>()
  coats = counted(chart, solution.question, chart.family.ids())
  add_proofs(chart, solution, coats, [], most, edit found)

  // Any proof includes one that was found, and has no coat to spare, so it is that one.
  prove every each: Proof {
    if found.size <= most and is_proof(chart, solution, each) { found.has(each) }
  } by {
    if found.size <= most and is_proof(chart, solution, each) {
      if found.first_where(one => is_within(one, each)) is some(one) { order_is_unique(one, each) }
    }
  }

  found.sorted_by(each => (each.size, each))
}

// Adds the proofs that have all of `required` and only coats from `allowed`, and maybe others.
//
// Given one proof, any other lacks one of its coats. So there's a search for each coat that could
// be the first one lacking, and no set of coats is in two of those searches.
fn add_proofs(
  chart: Chart,
  solution: Solution,
  allowed: [HareId],
  required: [HareId],
  most: Size,
  edit found: List<Proof>,
) {
  proved require are_candidates(chart, solution, allowed)
    and are_different_proofs(chart, solution, found)
  claim are_different_proofs(chart, solution, found) and (old found).is_prefix_of(found)
  claim found.size > most or every coats: List<HareId> {
    if is_within(required, coats)
        and is_within(coats, allowed)
        and settles(chart, solution, coats) {
      includes_a_proof(found, coats)
    }
  }

  if found.size > most { return }
  known = proof_among(chart, solution, allowed, required, edit found) else return
  optional = without(known, required)
  for at, lacking in optional {
    invariant found.size > most or every coats: List<HareId> {
      if is_within(required, coats)
          and is_within(coats, allowed)
          and settles(chart, solution, coats) {
        includes_a_proof(found, coats) or is_within(optional[..at], coats)
      }
    }

    fewer = without(allowed, [lacking])
    add_proofs(chart, solution, fewer, required + optional[..at], most, edit found)
  }
}

// Returns a proof that has only these coats, if they settle the question, and adds it if it's new.
// An earlier one costs no solving, and the one that's nearest to `required` leaves least to search.
fn proof_among(
  chart: Chart,
  solution: Solution,
  allowed: [HareId],
  required: [HareId],
  edit found: List<Proof>,
) -> Proof? {
  proved require are_candidates(chart, solution, allowed)
    and are_different_proofs(chart, solution, found)
  claim are_different_proofs(chart, solution, found) and (old found).is_prefix_of(found)
  claim if result is some(known) { found.has(known) } else { not settles(chart, solution, allowed) }

  earlier = found.filter(each => each.all(id => allowed.has(id)))
  if earlier.min_by(each => without(each, required).size) is some(nearest) { return nearest }
  if not is_settled_by(chart, solution, allowed) { return none }

  var fresh = copy allowed
  drop_spare(chart, solution, edit fresh, allowed)
  found.push(fresh)
  fresh
}

// Drops each of `tried` that the rest can do without. Most of a large family goes in a few halves.
fn drop_spare(chart: Chart, solution: Solution, edit coats: List<HareId>, tried: [HareId]) {
  proved require settles(chart, solution, coats) and is_in_order(coats)
  claim settles(chart, solution, coats) and is_in_order(coats) and is_within(coats, old coats)
  claim every fewer: List<HareId> {
    if is_within(fewer, coats) and settles(chart, solution, fewer) {
      every id in tried {
        if coats.has(id) { fewer.has(id) }
      }
    }
  }

  rest = without(coats, tried)
  if is_settled_by(chart, solution, rest) {
    coats = rest
  } else if tried.size > 1 {
    drop_spare(chart, solution, edit coats, tried[tried.size / 2..])
    drop_spare(chart, solution, edit coats, tried[..tried.size / 2])
  }
}

// The coats settle the question, and no smaller set of them does.
pub spec fn is_proof(chart: Chart, solution: Solution, coats: [HareId]) -> Bool {
  are_candidates(chart, solution, coats)
    and settles(chart, solution, coats)
    and every fewer: List<HareId> {
      if is_within(fewer, coats) and settles(chart, solution, fewer) { is_within(coats, fewer) }
    }
}

pub spec fn are_different_proofs(chart: Chart, solution: Solution, found: [Proof]) -> Bool {
  every each in found {
    is_proof(chart, solution, each) and found.count_of(each) == 1
  }
}

spec fn are_candidates(chart: Chart, solution: Solution, coats: [HareId]) -> Bool {
  is_in_order(coats) and every id in coats { counts(chart, solution.question, id) }
}

// The coats include a proof that has been found.
spec fn includes_a_proof(found: [Proof], coats: [HareId]) -> Bool {
  any each in found { is_within(each, coats) }
}
