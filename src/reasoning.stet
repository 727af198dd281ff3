// The small deductions that a student can make, and the check that a list of them settles a
// question. No deduction counts how many young have a coat.
import ./chart { Chart, is_inherited, is_inherited_by, matches_coat }
import ./family { Couple, Family, HareId, Litter, Sex }
import ./gene { Gene, Pair, Version }
import ./question { Answer, Question, is_answer }
import ./siblings { Siblings }
import ./solver { includes_history }

pub type Move =
  | coat(HareId)                                     // The hare's pair has to give its coat.
  | from_parent(young: HareId, parent: Sex)          // It has a copy that this parent can pass on.
  | from_parents(young: HareId)                      // It has one such copy from each parent.
  | from_young(young: HareId, parent: Sex)           // This parent has one of its copies.
  | from_young_and_mate(young: HareId, parent: Sex)  // It has the one that its mate didn't give.
  | from_litter(member: HareId, young: Siblings)     // The same two parents had all these young.

// After the move, `left` has the pairs that remain for the hare.
pub data Step { move: Move, hare: HareId, left: List<Pair> }

// `clues` lists the hares whose coats the steps use.
pub data Solution { question: Question, answer: Answer, clues: List<HareId>, steps: List<Step> }

// Makes the moves in order, and returns the solution if they leave just one answer.
pub fn solution_by(chart: Chart, question: Question, moves: [Move]) -> Solution? {
  claim if result is some(solution) { solution.question == question and is_sound(chart, solution) }

  var known = nothing_known(chart), clues = List<HareId>(), steps = List<Step>()
  for move in moves {
    invariant every history: List<Pair> {
      if fits_clues(chart, clues, history) {
        includes_history(known, history) and hold_in(steps, history)
      }
    }

    step = make_move(chart, known, move)
    if move is :coat(id) { clues.push(id) }
    known[step.hare] = step.left
    steps.push(step)
  }

  answer = try question.ask.agreed_answer(chart.gene, known[question.hare])
  Solution { question, answer, clues, steps }
}

// Returns every pair for every hare.
pub fn nothing_known(chart: Chart) -> List<List<Pair>> {
  claim result.size == chart.coats.size
  claim every history: List<Pair> {
    if is_inherited(chart.gene, chart.family, history) { includes_history(result, history) }
  }

  List.filled(chart.coats.size, chart.gene.pairs())
}

// `known` has the pairs that remain for each hare so far.
pub fn make_move(chart: Chart, known: [List<Pair>], move: Move) -> Step {
  claim result.hare < known.size
  claim if move is :coat(id) { id < chart.coats.size and chart.coats[id] is not none }
  claim every history: List<Pair> {
    if is_inherited(chart.gene, chart.family, history)
        and includes_history(known, history)
        and (move is not :coat(_) or matches_coat(chart, history, result.hare)) {
      result.left.has(history[result.hare])
    }
  }

  hare = move.subject(chart.family)
  left = match move {
    :coat(_) => {
      coat = chart.coats[hare] else panic("only a coat that's shown is used as a clue")
      known[hare].filter(pair => chart.gene.coat_of(pair) == coat)
    }
    :from_parent(young, parent) => having_one_of(
      known[hare],
      passable(chart.gene, known[parents_of(chart.family, young).parent(parent)]),
    )
    :from_parents(young) => {
      parents = parents_of(chart.family, young)
      eggs = passable(chart.gene, known[parents.mother])
      sperm = passable(chart.gene, known[parents.father])
      known[hare].filter(
        pair => (eggs.has(pair.first) and sperm.has(pair.second))
          or (eggs.has(pair.second) and sperm.has(pair.first))
      )
    }
    :from_young(young, _) => having_one_of(known[hare], passable(chart.gene, known[young]))
    :from_young_and_mate(young, parent) => {
      mate = parents_of(chart.family, young).parent(parent.opposite())
      from_mate = passable(chart.gene, known[mate])
      having_one_of(known[hare], other_copies(chart.gene, known[young], from_mate))
    }
    :from_litter(_, young) => weighed_together(chart, young.litter(chart.family), known, hare)
  }

  Step { move, hare, left }
}

// A move may name any hares, so this tests what the solver takes as proved.
fn weighed_together(chart: Chart, litter: Litter, known: [List<Pair>], hare: HareId) -> List<Pair> {
  require known.size == chart.coats.size and hare < known.size and litter.is_part_of(chart.family)

  solver.suited_options(chart, litter, known, hare)
}

// Returns the hare that the move says something about.
pub fn Move.subject(self, hares: Family) -> HareId {
  match self {
    :coat(id) | :from_parent(id, _) | :from_parents(id) | :from_litter(id, _) => id
    :from_young(young, parent) | :from_young_and_mate(young, parent) =>
      parents_of(hares, young).parent(parent)
  }
}

// Returns the young hares whose births the move is about.
pub fn Move.young(self) -> List<HareId> {
  match self {
    :coat(_) => []
    :from_parent(young, _)
      | :from_parents(young)
      | :from_young(young, _)
      | :from_young_and_mate(young, _) => [young]
    :from_litter(_, young) => young.ids()
  }
}

// Returns the relatives that the move argues from.
pub fn Move.sources(self, hares: Family) -> List<HareId> {
  match self {
    :coat(_) => []
    :from_parent(young, parent) => [parents_of(hares, young).parent(parent)]
    :from_parents(young) => [parents_of(hares, young).mother, parents_of(hares, young).father]
    :from_young(young, _) => [young]
    :from_young_and_mate(young, parent) => [
      young,
      parents_of(hares, young).parent(parent.opposite()),
    ]
    :from_litter(member, young) => young.litter(hares).members().filter(id => id != member)
  }
}

// Returns the versions that a hare with one of these pairs could pass on.
pub fn passable(coat_gene: Gene, options: [Pair]) -> List<Version> {
  claim every pair in options {
    if pair.second < coat_gene.labels.size { result.has(pair.first) and result.has(pair.second) }
  }

  coat_gene.versions().filter(version => options.any(pair => pair.has(version)))
}

// Returns what a young hare's other copy could be, if one of its copies is among `given`.
pub fn other_copies(coat_gene: Gene, options: [Pair], given: [Version]) -> List<Version> {
  claim every pair in options {
    if pair.second < coat_gene.labels.size {
      (not given.has(pair.second) or result.has(pair.first))
        and (not given.has(pair.first) or result.has(pair.second))
    }
  }

  coat_gene.versions().filter(
    version => options.any(
      pair => (pair.first == version and given.has(pair.second))
        or (pair.second == version and given.has(pair.first))
    )
  )
}

pub fn having_one_of(options: [Pair], versions: [Version]) -> List<Pair> {
  options.filter(pair => versions.has(pair.first) or versions.has(pair.second))
}

fn parents_of(hares: Family, young: HareId) -> Couple {
  hares.hares[young].parents else panic("a move between generations names a hare that has parents")
}

// The clues are on the sheet, and they're enough. Whatever the other coats are, each step is true
// and the answer is right.
pub spec fn is_sound(chart: Chart, solution: Solution) -> Bool {
  solution.question.hare < chart.coats.size
    and are_shown(chart, solution.clues)
    and every history: List<Pair> {
      if fits_clues(chart, solution.clues, history) {
        hold_in(solution.steps, history) and is_right_in(chart.gene, solution, history)
      }
    }
}

pub spec fn is_right_in(coat_gene: Gene, solution: Solution, history: [Pair]) -> Bool {
  history.get(solution.question.hare) is some(pair)
    and is_answer(coat_gene, solution.question.ask, pair, solution.answer)
}

pub spec fn are_shown(chart: Chart, clues: [HareId]) -> Bool {
  every id in clues { id < chart.coats.size and chart.coats[id] is not none }
}

pub spec fn fits_clues(chart: Chart, clues: [HareId], history: [Pair]) -> Bool {
  is_inherited(chart.gene, chart.family, history)
    and every id in clues { matches_coat(chart, history, id) }
}

pub spec fn hold_in(steps: [Step], history: [Pair]) -> Bool {
  every step in steps {
    step.hare < history.size and step.left.has(history[step.hare])
  }
}
