import ./masks
import ./samples { Rules }

fn usual_recipe(rules: Rules) -> Recipe {
  Recipe { gene: masks.parse(rules.text), generations: 4, hidden: 30, questions: 6 }
}

test "a puzzle asks varied questions about different hares, with the easiest first" {
  made = Puzzle(usual_recipe(each(Rules.all)), 1)
  asks = made.questions().map(asked => asked.ask)
  expect Set.of(made.questions().map(asked => asked.hare)).size == 6
  expect asks.has(:pair) and asks.has(:coat) and asks.any(ask => ask is :carries(_))
  lengths = made.solutions.map(solution => solution.steps.size)
  expect lengths.is_sorted() and lengths[5] >= 4
}

test "the seed decides the puzzle" {
  recipe = usual_recipe(:dominant)
  expect Puzzle(recipe, 5) == Puzzle(recipe, 5)
  expect Puzzle(recipe, 5).chart != Puzzle(recipe, 6).chart
}

test "it doesn't make up questions when there are too few" {
  small = Recipe { ..usual_recipe(:patches), generations: 2 }
  expect Puzzle(Recipe { ..small, hidden: 100 }, 1) fails TooFewQuestions { most: 0 }

  // Where nothing is masked, a coat that's shown gives its own pair away.
  expect Puzzle(Recipe { ..small, hidden: 0 }, 1) fails TooFewQuestions { most: 0 }
  expect Puzzle(small, 1) fails TooFewQuestions { most: 2 }
}

test "no two questions are the same one about different hares" {
  solutions = Puzzle(usual_recipe(:series), each(0..4)).solutions
  for at, solution in solutions {
    expect not solutions[..at].any(other => is_same_argument(other, solution))
  }
}
