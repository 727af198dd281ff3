import random
import ./gene { Pair }
import ./samples { Rules, chart_of, model_answers, small_puzzle }

fn pair_question(hare: HareId, pair: Pair) -> Solution {
  Solution { question: Question { hare, ask: :pair }, answer: :pair(pair), clues: [], steps: [] }
}

test "the asked hare's own coat is given, and no other is" {
  shown = chart_of("black > white", [(0, 2)], "black, black, white, black")
  carrier = pair_question(0, Pair(0, 1))
  expect is_settled_by(shown, carrier, [2])
  expect other_answers(shown, carrier, [1, 3]) == [:pair(Pair(0, 0))]
}

test "sixty black young by a white buck don't settle that their mother is pure" {
  shown = chart_of("black > white", [(0, 60)], "black, white" + ", black".repeat(60))
  expect other_answers(shown, pair_question(0, Pair(0, 0)), shown.family.ids())
    == [:pair(Pair(0, 1))]
}

test "repeats, hidden hares and the asked hare aren't counted" {
  shown = chart_of("black > white", [(0, 3)], "black, ?, white, black, black")
  expect counted(shown, Question { hare: 0, ask: :pair }, [4, 0, 1, 2, 4]) == [2, 4]
}

test "agrees with a list of every history" (seed: Int, rules: Rules) {
  (shown, solution) = small_puzzle(seed, rules)
  var rng = random.new(seed)
  coats = shown.family.ids().filter(_ => rng.below(3) > 0)
  allowed = model_answers(shown, solution.question, coats)
  others = other_answers(shown, solution, coats)
  expect others.size == allowed.size - 1 and Set.of(others + [solution.answer]) == allowed
  expect is_settled_by(shown, solution, coats) == (allowed.size == 1)
}
