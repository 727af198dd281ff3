// Decides whether some coats settle a question, however long the reasoning would be. The asked
// hare's own coat is always given, if it's shown.
import ./chart { Chart, fits, matches_coat }
import ./family { HareId, is_in_order }
import ./gene { Coat, Pair }
import ./question { Answer, Question, is_answer }
import ./reasoning { Solution, fits_clues, is_right_in }
import ./solver

pub fn is_settled_by(chart: Chart, solution: Solution, coats: [HareId]) -> Bool {
  claim result == settles(chart, solution, coats)

  other_answers(chart, solution, coats).is_empty()
}

// Returns the wrong answers that the coats allow, in the solved page's order.
pub fn other_answers(chart: Chart, solution: Solution, coats: [HareId]) -> List<Answer> {
  claim result.is_empty() == settles(chart, solution, coats)
  claim are_other_answers(chart, solution, coats, result)

  Question { hare, ask } = solution.question
  pairs = solver.possible_pairs(showing_only(chart, coats + [hare]))[hare]
  answers = Set.of(pairs.map(pair => ask.answer_for(chart.gene, pair))).into_list()
  answers.filter(answer => answer != solution.answer)
}

// Returns those of the named hares whose coats count, once each and in the key's order.
pub fn counted(chart: Chart, asked: Question, named: [HareId]) -> List<HareId> {
  claim every id: HareId {
    result.has(id) == (named.has(id) and counts(chart, asked, id))
  }

  claim is_in_order(result)

  without(chart.shown_among(named), [asked.hare])
}

pub fn without(coats: [HareId], left_out: [HareId]) -> List<HareId> {
  claim every id: HareId { result.has(id) == (coats.has(id) and not left_out.has(id)) }
  claim if is_in_order(coats) { is_in_order(result) }

  coats.filter(id => not left_out.has(id))
}

fn showing_only(chart: Chart, shown: [HareId]) -> Chart {
  claim identical(result.gene, chart.gene) and result.coats.size == chart.coats.size
  claim every history: List<Pair> { fits(result, history) == fits_clues(chart, shown, history) }

  var coats = List<Coat?>.filled(chart.coats.size, none)
  for id in shown { coats[id] = chart.coats[id] }
  Chart { ..chart, coats }
}

// With all other coats hidden, every history that fits gives the key's answer, however unlikely it
// is.
pub spec fn settles(chart: Chart, solution: Solution, coats: [HareId]) -> Bool {
  every history: List<Pair> {
    if fits_given(chart, solution.question, coats, history) {
      is_right_in(chart.gene, solution, history)
    }
  }
}

pub spec fn are_other_answers(
  chart: Chart,
  solution: Solution,
  coats: [HareId],
  others: [Answer],
) -> Bool {
  every answer: Answer {
    others.has(answer)
      == (answer != solution.answer and is_allowed(chart, solution.question, coats, answer))
  }
}

pub spec fn is_allowed(chart: Chart, asked: Question, coats: [HareId], answer: Answer) -> Bool {
  any history: List<Pair> {
    fits_given(chart, asked, coats, history)
      and history.get(asked.hare) is some(pair)
      and is_answer(chart.gene, asked.ask, pair, answer)
  }
}

pub spec fn fits_given(chart: Chart, asked: Question, coats: [HareId], history: [Pair]) -> Bool {
  fits_clues(chart, coats, history) and matches_coat(chart, history, asked.hare)
}

// The hare's coat is shown, and isn't the asked hare's own.
pub spec fn counts(chart: Chart, asked: Question, id: HareId) -> Bool {
  id < chart.coats.size and chart.coats[id] is not none and id != asked.hare
}

pub spec fn is_within(coats: [HareId], others: [HareId]) -> Bool {
  every id in coats { others.has(id) }
}

pub proof fn order_is_unique(one: [HareId], other: [HareId]) {
  require is_in_order(one) and is_in_order(other)
  require is_within(one, other) and is_within(other, one)
  claim one == other

  if one.size > 0 {
    order_is_unique(one[..one.size - 1], other[..other.size - 1])
  }
}
