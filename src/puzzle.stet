// Breeds many families, and keeps the one that makes the best puzzle.
import random { Rng }
import ./breeding { Generations, Percent }
import ./chart { Chart, fits, is_covered_by }
import ./family { HareId }
import ./gene { Gene, Pair }
import ./question { Ask, Question }
import ./reasoning { Solution, is_right_in, is_sound }
import ./search
import ./settling { is_settled_by }

pub type QuestionCount = Int where it >= 1, "has to be at least 1"
pub data Recipe { gene: Gene, generations: Generations, hidden: Percent, questions: QuestionCount }

// `history` is the one that was bred. It's private, so no page can show it.
pub type Puzzle {
  pub readonly chart: Chart,
  pub readonly solutions: List<Solution>,
  history: List<Pair>,
}
  // The chart is one that could really happen.
  claim fits(@chart, @history)

  // No family has more than 100 generations. A deeper one would take so long that it seemed to
  // hang.
  claim every hare in @chart.family.hares { hare.generation < 100 }

  // All consistent family histories agree on each answer.
  claim every solution in @solutions {
    every other: List<Pair> {
      if fits(@chart, other) { is_right_in(@chart.gene, solution, other) }
    }
  }

  // The relatives that a solution names are enough to settle it.
  claim every solution in @solutions { is_sound(@chart, solution) }

// No family had enough hares to ask about. `most` is the most that any had.
pub data TooFewQuestions { most: Size }

// The coats that are left allow another answer to this question. `position` counts from 0.
pub data Unsettled { position: Size }

const families_to_compare = 40
const families_to_try = 400

pub fn Puzzle.new(recipe: Recipe, seed: Int) -> Puzzle {
  claim if succeeds { result.solutions.size == recipe.questions }
  claim if succeeds { identical(result.chart.gene, recipe.gene) }

  var rng = random.new(seed), candidates = List<Puzzle>(), most: Size = 0
  for _ in 0..families_to_try {
    candidate = random_puzzle(recipe, edit rng)
    most = max(most, candidate.solutions.size)
    if candidate.solutions.size == recipe.questions { candidates.push(candidate) }
    if candidates.size == families_to_compare { break }
  }

  candidates.max_by(each => each.interest()) else fail TooFewQuestions { most }
}

pub fn Puzzle.questions(self) -> List<Question> { @solutions.map(solution => solution.question) }

// Returns the same puzzle with these hares' coats hidden too. Fails at the first question that the
// other coats don't settle.
pub fn Puzzle.covering(self, hares: [HareId]) -> Puzzle {
  claim if succeeds { is_covered_by(@chart, hares, result.chart) }
  claim if succeeds {
    result.solutions.size == @solutions.size
      and every at, solution in result.solutions { is_same_answer(solution, @solutions[at]) }
  }

  // Covering nobody changes nothing.
  claim if hares.is_empty() {
    succeeds and result.chart.coats == @chart.coats and result.solutions == @solutions
  }

  // The teacher is only refused if a student really couldn't tell an answer from the sheet.
  claim fails == any solution in @solutions { not is_settled_on(@chart.hiding(hares), solution) }

  shown = @chart.hiding(hares)
  var solutions = List<Solution>()
  for position, earlier in @solutions {
    solutions.push(solution_on(shown, earlier) else fail Unsettled { position })
  }

  Puzzle { chart: shown, solutions, history: @history }
}

spec fn is_same_answer(one: Solution, other: Solution) -> Bool {
  one.question == other.question and one.answer == other.answer
}

spec fn is_settled_on(shown: Chart, solution: Solution) -> Bool {
  every history: List<Pair> {
    if fits(shown, history) { is_right_in(shown.gene, solution, history) }
  }
}

// An answer keeps its reasoning for as long as all of its clues are shown.
fn solution_on(shown: Chart, earlier: Solution) -> Solution? {
  if earlier.clues.all(id => shown.coats[id] is not none) { return earlier }
  if not is_settled_by(shown, earlier, shown.family.ids()) { return none }
  found = search.solution_of_any_length(shown, earlier.question)
    else panic("a question that's settled has a solution")
  found
}

// This may have fewer questions than the recipe asks for.
fn random_puzzle(recipe: Recipe, edit rng: Rng) -> Puzzle {
  claim identical(result.chart.gene, recipe.gene)

  hares = breeding.random_family(recipe.generations, edit rng)
  history = breeding.random_history(recipe.gene, hares, edit rng)
  shown = breeding.hide_coats(recipe.gene, hares, history, recipe.hidden, edit rng)
  offered = search.solutions(shown)
  solutions = choose(offered, recipe.questions, edit rng).map(at => offered[at])
  Puzzle { chart: shown, solutions, history }
}

// Returns the positions of up to `count` solutions about different hares, with the shortest first.
fn choose(offered: [Solution], count: QuestionCount, edit rng: Rng) -> List<Size> {
  var left = List<Size>.filled_by(offered.size, at => at)
  rng.shuffle(edit left)
  var chosen = List<Size>(), earlier = List<Solution>()
  while chosen.size < count {
    best = copy left.max_by(at => appeal(offered[at], earlier, count)) else break
    chosen.push(best)
    earlier.push(offered[best])
    left.retain(at => offered[at].question.hare != offered[best].question.hare)
  }

  chosen.sorted_by(at => offered[at].steps.size)
}

// Rates a solution as the next of `count`. The questions should grow from two steps to about seven,
// ask different things, and not repeat each other's reasoning.
fn appeal(solution: Solution, earlier: [Solution], count: QuestionCount) -> Int {
  ideal_steps = 2 + 6 * earlier.size / count
  repeated_steps = solution.steps.count(
    step => earlier.any(other => other.steps.any(each => each.move == step.move))
  )
  alike = earlier.count(other => is_same_kind(other.question.ask, solution.question.ask))
  same_answers = earlier.count(other => other.answer == solution.answer)
  twins = earlier.count(other => is_same_argument(other, solution))
  repetition = repeated_steps + 3 * (alike + same_answers) + 8 * twins

  // Finding a whole pair is the heart of the lesson, so it may come up more often.
  bonus = if solution.question.ask is :pair { 3 } else { 0 }
  bonus - 2 * (solution.steps.size - ideal_steps).abs() - repetition
}

// Only the hares differ, as they often do for two young of one litter.
fn is_same_argument(one: Solution, other: Solution) -> Bool {
  one.steps.size == other.steps.size
    and one.steps.map(step => step.left) == other.steps.map(step => step.left)
}

fn is_same_kind(one: Ask, other: Ask) -> Bool {
  one == other or (one is :carries(_) and other is :carries(_))
}

// Good questions count for most, and a colorful chart helps.
fn Puzzle.interest(self) -> Int {
  var total = 3 * Set.of(@chart.coats.filter_map(coat => coat)).size
  count = QuestionCount.of(@solutions.size) else panic("a candidate has all its questions")
  for at, solution in @solutions { total += appeal(solution, @solutions[..at], count) }
  total
}
