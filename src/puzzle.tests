import ./masks
import ./samples { Rules, model_answers }

fn usual_recipe(rules: Rules) -> Recipe {
  Recipe { gene: masks.parse(rules.text), generations: 4, hidden: 30, questions: 6 }
}

test "a puzzle asks varied questions about different hares, with the easiest first" {
  made = Puzzle(usual_recipe(each(Rules.all)), 1)
  asks = made.questions().map(asked => asked.ask)
  expect Set.of(made.questions().map(asked => asked.hare)).size == 6
  expect asks.has(:pair) and asks.has(:coat) and asks.any(ask => ask is :carries(_))
  lengths = made.solutions.map(solution => solution.steps.size)
  expect lengths.is_sorted() and lengths[5] >= 4
}

test "the seed decides the puzzle" {
  recipe = usual_recipe(:dominant)
  expect Puzzle(recipe, 5) == Puzzle(recipe, 5)
  expect Puzzle(recipe, 5).chart != Puzzle(recipe, 6).chart
}

test "it doesn't make up questions when there are too few" {
  small = Recipe { ..usual_recipe(:patches), generations: 2 }
  expect Puzzle(Recipe { ..small, hidden: 100 }, 1) fails TooFewQuestions { most: 0 }

  // Where nothing is masked, a coat that's shown gives its own pair away.
  expect Puzzle(Recipe { ..small, hidden: 0 }, 1) fails TooFewQuestions { most: 0 }
  expect Puzzle(small, 1) fails TooFewQuestions { most: 2 }
}

test "no two questions are the same one about different hares" {
  solutions = Puzzle(usual_recipe(:series), each(0..4)).solutions
  for at, solution in solutions {
    expect not solutions[..at].any(other => is_same_argument(other, solution))
  }
}

// Seed 1's fourth answer cites Bramble, Conker and Elder, and Dock could stand in for Conker.
const conker = 2
const dock = 3

test "covering a coat changes only the reasoning that cites it" {
  plain = Puzzle(usual_recipe(:series), 1)
  expect plain.covering([]) == plain
  expect plain.covering([dock]).solutions == plain.solutions

  covered = plain.covering([conker])
  expect covered.chart.coats[conker] is none and covered.questions() == plain.questions()
  expect covered.solutions[3].clues.sorted() == [1, dock, 4]
  for at in [0, 1, 2, 4, 5] { expect covered.solutions[at] == plain.solutions[at] }
}

test "a question's last proof can't be covered" {
  plain = Puzzle(usual_recipe(:series), 1)
  expect plain.covering([conker, dock]) fails Unsettled { position: 3 }
  expect plain.covering(plain.chart.family.ids()) fails Unsettled { position: 0 }
}

test "a cover is refused just when the model finds two answers to a question" {
  recipe = Recipe { ..usual_recipe(each(Rules.all)), generations: 2, hidden: 20, questions: 1 }
  plain = Puzzle(recipe, each(0..3))
  ids = plain.chart.family.ids()
  for choice in 0..(1 << ids.size) {
    named = ids.filter(id => ((choice >> id) & 1) == 1)
    var shown = copy plain.chart
    for id in named { shown.coats[id] = none }
    [answer] = model_answers(shown, plain.questions()[0], ids).into_list() else {
      expect plain.covering(named) fails Unsettled { position: 0 }
      continue
    }

    covered = plain.covering(named)
    expect covered.chart == shown and covered.questions() == plain.questions()
    expect covered.solutions[0].answer == answer
    expect covered.solutions[0].clues.all(id => shown.coats[id] is not none)
  }
}
