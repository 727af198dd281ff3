import ./question { Question }
import ./samples { Rules, chart_of, model_answers, small_puzzle }

const carries_white = Solution {
  question: Question { hare: 0, ask: :carries(1) },
  answer: :carries(true),
  clues: [],
  steps: [],
}

test "each white young hare is a proof that its mother is a carrier, up to the limit" {
  shown = chart_of("black > white", [(0, 4)], "black, black, white, black, white, white")
  expect proofs(shown, carries_white, each(3, 4)) == [[2], [4], [5]]
  expect proofs(shown, carries_white, 2).size == 3
  expect proofs(shown, carries_white, 1).size == 2
}

test "a proof may reach down any number of generations" {
  // Each hidden hare's mate is red, so only the founder can be the source of the last one's white.
  litters = List.filled_by(8, n => (Size(2 * n), Size(1)))
  shown = chart_of("red, white", litters, "?, red, ".repeat(8) + "red and white")
  expect proofs(shown, carries_white, 20) == [[1, 3, 5, 7, 9, 11, 13, 15, 16]]
}

// Tries every set of shown coats, from the smallest up.
fn model_proofs(shown: Chart, asked: Question) -> List<Proof> {
  var sets: List<Proof> = [[]], found = List<Proof>()
  for id, coat in shown.coats {
    if coat is not none and id != asked.hare { sets += sets.map(each => each + [id]) }
  }

  for coats in sets.sorted().sorted_by(each => each.size) {
    if found.any(smaller => smaller.all(id => coats.has(id))) { continue }
    if model_answers(shown, asked, coats).size == 1 { found.push(coats) }
  }

  found
}

test "agrees with a trial of every set of coats" (seed: Int, rules: Rules) {
  set_time_limit(120s)
  (shown, solution) = small_puzzle(seed, rules)
  expect proofs(shown, solution, 20) == model_proofs(shown, solution.question)
}
