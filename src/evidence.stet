// Finds a question's proofs: the sets of shown coats that settle it with none to spare.
import ./chart { Chart }
import ./family { HareId }
import ./reasoning { Solution }
import ./settling { counted, is_settled_by, without }

// The hares are in the key's order.
pub type Proof = List<HareId>

// Returns every proof, with the shortest first, or some `most + 1` of them if there are more.
pub fn proofs(chart: Chart, solution: Solution, most: Size) -> List<Proof> {
  var found = List<Proof>()
  coats = counted(chart, solution.question, chart.family.ids())
  add_proofs(chart, solution, coats, [], most, edit found)
  found.sorted_by(each => (each.size, each))
}

// Adds the proofs that have all of `required` and only coats from `allowed`, and maybe others.
//
// Given one proof, any other lacks one of its coats. So there's a search for each coat that could
// be the first one lacking, and no set of coats is in two of those searches.
fn add_proofs(
  chart: Chart,
  solution: Solution,
  allowed: [HareId],
  required: [HareId],
  most: Size,
  edit found: List<Proof>,
) {
  if found.size > most { return }
  known = proof_among(chart, solution, allowed, required, edit found) else return
  optional = without(known, required)
  for at, lacking in optional {
    fewer = without(allowed, [lacking])
    add_proofs(chart, solution, fewer, required + optional[..at], most, edit found)
  }
}

// Returns a proof that has only these coats, if they settle the question, and adds it if it's new.
// An earlier one costs no solving, and the one that's nearest to `required` leaves least to search.
fn proof_among(
  chart: Chart,
  solution: Solution,
  allowed: [HareId],
  required: [HareId],
  edit found: List<Proof>,
) -> Proof? {
  earlier = found.filter(each => each.all(id => allowed.has(id)))
  if earlier.min_by(each => without(each, required).size) is some(nearest) { return nearest }
  if not is_settled_by(chart, solution, allowed) { return none }

  var fresh = copy allowed
  drop_spare(chart, solution, edit fresh, allowed)
  found.push(fresh)
  fresh
}

// Drops each of `tried` that the rest can do without. Most of a large family goes in a few halves.
fn drop_spare(chart: Chart, solution: Solution, edit coats: List<HareId>, tried: [HareId]) {
  rest = without(coats, tried)
  if is_settled_by(chart, solution, rest) {
    coats = rest
  } else if tried.size > 1 {
    drop_spare(chart, solution, edit coats, tried[tried.size / 2..])
    drop_spare(chart, solution, edit coats, tried[..tried.size / 2])
  }
}
