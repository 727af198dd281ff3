// Decides whether some coats settle a question, however long the reasoning would be. The asked
// hare's own coat is always given, if it's shown.
import ./chart { Chart }
import ./family { HareId }
import ./gene { Coat }
import ./question { Answer, Question }
import ./reasoning { Solution }
import ./solver

pub fn is_settled_by(chart: Chart, solution: Solution, coats: [HareId]) -> Bool {
  other_answers(chart, solution, coats).is_empty()
}

// Returns the wrong answers that the coats allow, in the solved page's order.
pub fn other_answers(chart: Chart, solution: Solution, coats: [HareId]) -> List<Answer> {
  Question { hare, ask } = solution.question
  pairs = solver.possible_pairs(showing_only(chart, coats + [hare]))[hare]
  answers = Set.of(pairs.map(pair => ask.answer_for(chart.gene, pair))).into_list()
  answers.filter(answer => answer != solution.answer)
}

// Returns those of the named hares whose coats count, once each and in the key's order.
pub fn counted(chart: Chart, asked: Question, named: [HareId]) -> List<HareId> {
  chart.family.ids()
    .filter(id => named.has(id) and id != asked.hare and chart.coats[id] is not none)
}

pub fn without(coats: [HareId], left_out: [HareId]) -> List<HareId> {
  coats.filter(id => not left_out.has(id))
}

fn showing_only(chart: Chart, shown: [HareId]) -> Chart {
  var coats = List<Coat?>.filled(chart.coats.size, none)
  for id in shown { coats[id] = chart.coats[id] }
  Chart { ..chart, coats }
}
