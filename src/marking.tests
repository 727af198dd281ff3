import random
import ./gene { Pair }
import ./masks
import ./puzzle { Puzzle, Recipe }
import ./question { Question }
import ./samples { Rules, chart_of, model_answers, small_puzzle }
import ./wording { listed }

// Aster is a carrier, as each of her white young shows: Conker, Daisy, Elder and Fern. Her mate
// Bramble and her son Gorse are black, and Holly is hidden.
fn marked(answer: Str, hares: Str, clues: [HareId] = [0, 2]) -> Mark {
  shown = chart_of("black > white", [(0, 6)], "black, black, white, white, white, white, black, ?")
  question = Question { hare: 0, ask: :pair }
  solution = Solution { question, answer: :pair(Pair(0, 1)), clues, steps: [] }
  mark(shown, Register(shown.family), solution, Response { answer, hares })
}

test "the first line that applies is given" {
  expect marked("", "Nobody") == :no_answer
  expect marked("BB", "Nobody") == :wrong("BB")
  expect marked("wB", "Nobody") == :no_such_hare("Nobody")
  expect marked("Bw", "Conker Nobody") == :no_such_hare("Nobody")
  expect marked("Bw", each("", "Aster", "Bramble Gorse Holly")) == :not_proved([:pair(Pair(0, 0))])
  expect marked("Bw", "Fern") == :full
}

test "a full stop after either cell changes no mark, and isn't quoted back" {
  answer = each("", "Bw", "wB", "BB", "B.w", ".Bw", "no idea")
  hares = each("", "Fern", "Gorse", "Fern,", "Fern 2", "Fern. Elder", "Conker Daisy Elder Fern")
  (one, other) = (each("", ".", " ."), each("", ".", " ."))
  expect marked(answer + one, hares + other) == marked(answer, hares)
}

test "two spare coats are allowed, and three aren't" {
  expect marked("Bw", "Conker Daisy Elder") == :full
  expect marked("Bw", "Conker Daisy Elder Aster Holly Conker") == :full
  expect marked("Bw", "Conker Daisy Elder {each("Fern", "Gorse")}") == :padded
}

test "coats aren't padded unless they outnumber the key's, without the asked hare's" {
  expect marked("Bw", "Conker Daisy Elder Fern", clues: [1, 2, 3, 6]) == :full
  expect marked("Bw", "Conker Daisy Elder Fern", clues: [0, 2, 3, 6]) == :padded
}

test "copying the key gets full marks, with or without its full stops" {
  gene = masks.parse(each(Rules.all).text)
  made = Puzzle(Recipe { gene, generations: 5, hidden: 30, questions: 8 }, each(0..3))
  shown = made.chart
  stop = each("", ".")
  for solution in made.solutions {
    response = Response {
      answer: wording.answer_for_key(gene, solution.answer) + stop,
      hares: listed(solution.clues.sorted().map(id => shown.family.name(id)), "and") + stop,
    }

    expect mark(shown, Register(shown.family), solution, response) == :full
  }
}

test "agrees with a trial of every smaller set of coats" (seed: Int, rules: Rules) {
  set_time_limit(120s)
  (shown, solution) = small_puzzle(seed, rules)
  var rng = random.new(seed), subsets: List<List<HareId>> = [[]]
  asked = solution.question
  named = shown.family.ids().filter(_ => rng.below(6) > 0)
  coats = named.filter(id => id != asked.hare and shown.coats[id] is not none)
  for id in coats { subsets += subsets.map(each => each + [id]) }
  can_spare =
    subsets.any(rest => rest.size == coats.size - 3 and model_answers(shown, asked, rest).size == 1)

  given = mark_hares(shown, Solution { ..solution, clues: [] }, named)
  if model_answers(shown, asked, coats).size > 1 {
    expect given is :not_proved(_)
  } else {
    expect given == if can_spare { :padded } else { :full }
  }
}
