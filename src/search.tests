import random
import ./breeding
import ./masks
import ./naming
import ./samples { Rules, all_histories, chart_of, family_of, model_coat, small_families }
import ./solver

fn solution_for(shown: Chart, hare: HareId, ask: Ask) -> Solution? {
  solutions(shown).first_where(solution => solution.question == Question { hare, ask })
}

test "a solution names only the relatives that matter" {
  shown = chart_of("black > white", [(0, 4)], "black, black, black, white, white, black")
  expect solution_for(shown, 0, :pair)?.clues == some([0, 3])
  expect solution_for(shown, 2, :pair) is none
}

test "a question that the hare's own coat answers isn't offered" {
  shown = chart_of("black > white", [(0, 1)], "white, white, white")
  expect solutions(shown).is_empty()
}

test "a clue passes through a hidden hare" {
  shown = chart_of("black > white", [(0, 1), (2, 1)], "white, black, ?, white, black")
  solution = solution_for(shown, 2, :pair) else panic("it's settled")
  expect solution.answer == :pair(Pair(0, 1))
  expect solution.clues.sorted() == [0, 3, 4]
}

test "a question that has to be asked is solved however far its clue is" {
  // Only the last of the line shows any white, and every mate is red.
  line = List<(HareId, Size)>.filled_by(8, at => (2 * at, 1))
  shown = chart_of("red, white", line, "?, red, ".repeat(8) + "red and white")
  asked = Question { hare: 0, ask: :carries(1) }
  expect solution_for(shown, asked.hare, asked.ask) is none
  solution = solution_of_any_length(shown, asked) else panic("it's settled")
  expect solution.answer == :carries(true)
  expect solution.clues.sorted() == [1, 3, 5, 7, 9, 11, 13, 15, 16]
  expect solution_of_any_length(shown, Question { hare: 0, ask: :pair }) is none
}

test "young may settle together what none of them does alone" {
  // Each parent has cream for Elder, and one has black for Daisy. So only one could give brown.
  shown = chart_of("black > brown > cream", [(0, 4)], "?, ?, brown, black, cream, ?")
  expect solution_for(shown, 2, :pair) is none
  solution =
    solution_of_any_length(shown, Question { hare: 2, ask: :pair }) else panic("it's settled")
  expect solution.answer == :pair(Pair(1, 2))
  expect solution.clues.sorted() == [2, 3, 4]
  expect solution.steps.last()?.move.young() == some([2, 3])
}

fn expect_no_idle_step(shown: Chart, solution: Solution) {
  moves = solution.steps.map(step => step.move)
  for at in 0..moves.size {
    expect solution_by(shown, solution.question, moves[..at] + moves[at + 1..]) is none
  }
}

// Returns how many of the solutions weigh a litter's young together.
fn expect_all_solved(shown: Chart) -> Int {
  options = solver.possible_pairs(shown)
  var weighing = 0
  for asked in all_questions(shown) {
    found = solution_of_any_length(shown, asked)
    expect found?.answer == asked.ask.agreed_answer(shown.gene, options[asked.hare])
    solution = found else continue
    expect_no_idle_step(shown, solution)
    if solution.steps.any(step => step.move is :from_litter(_, _)) { weighing += 1 }
  }

  weighing
}

test "a question is solved exactly when the chart settles it" (
  seed: Int,
  rules: Rules,
  hidden: breeding.Percent,
) {
  var rng = random.new(seed)
  coat_gene = masks.parse(rules.text)
  hares = breeding.random_family(3, edit rng)
  history = breeding.random_history(coat_gene, hares, edit rng)
  _ = expect_all_solved(breeding.hide_coats(coat_gene, hares, history, hidden, edit rng))
}

test "so it is when both parents are hidden, which often takes several young" {
  var rng = random.new(1), weighing = 0
  coat_gene = masks.parse(each("black > brown > cream", "red, white, black, cream"))
  hares = family_of([(0, 4)])
  for _ in 0..60 {
    history = breeding.random_history(coat_gene, hares, edit rng)
    var shown = breeding.hide_coats(coat_gene, hares, history, 10, edit rng)
    for parent in 0..2 { shown.coats[parent] = none }
    weighing += expect_all_solved(shown)
  }

  expect weighing > 0
}

test "every history that gives the clues' coats agrees, and no step is idle" (
  seed: Int,
  rules: Rules,
  hidden: breeding.Percent,
) {
  var rng = random.new(seed)
  coat_gene = masks.parse(rules.text)
  hares = family_of(small_families[rng.below(small_families.size)])
  history = breeding.random_history(coat_gene, hares, edit rng)
  shown = breeding.hide_coats(coat_gene, hares, history, hidden, edit rng)
  for solution in rng.sample(solutions(shown), 2) {
    pairs = Set.of(all_histories(shown, solution.clues).map(each => each[solution.question.hare]))
    expect pairs.has(history[solution.question.hare])
    for pair in pairs {
      expect match (solution.question.ask, solution.answer) {
        (:pair, :pair(said)) => said == pair
        (:coat, :coat(said)) =>
          naming.unmarked_coat_text(coat_gene, said) == model_coat(coat_gene, pair)
        (:carries(version), :carries(said)) => said == [pair.first, pair.second].has(version)
        else => false
      }
    }

    expect_no_idle_step(shown, solution)
  }
}
