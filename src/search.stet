// Finds the questions that a chart settles, each with a short solution. This only proposes moves,
// and it's `solution_by` that accepts them.
import ./chart { Chart }
import ./family { Family, HareId, Sex }
import ./gene { Pair }
import ./question { Ask, Question }
import ./reasoning { Move, Solution, is_sound, make_move, nothing_known, solution_by }
import ./siblings

// How many times a clue may be handed from one relative to the next. Any more makes a solution too
// long for a student to find.
const longest_chain = 4

// All the moves up to some point, and the pairs that they leave for each hare.
data Round { moves: List<Move>, known: List<List<Pair>> }

// Leaves out any question that the hare's own coat answers.
pub fn solutions(chart: Chart) -> List<Solution> {
  claim every solution in result { is_sound(chart, solution) }

  rounds = deduce(chart)
  var found = List<Solution>()
  for question in all_questions(chart) {
    moves = short_argument(chart, rounds, question) else continue
    found.push(solution_by(chart, question, moves) else panic("these moves settle the question"))
  }

  found
}

// Solves any question that the chart settles, however long the reasoning. A litter's young are only
// weighed together when no simpler move is left.
pub fn solution_of_any_length(chart: Chart, question: Question) -> Solution? {
  claim if result is some(solution) { solution.question == question and is_sound(chart, solution) }

  var round = reading_coats(chart)
  between_relatives = moves_between_relatives(chart.family)
  while not round.settles(chart, question) {
    made = round.moves.size
    round.advance(chart, between_relatives)
    if round.moves.size == made { round.advance(chart, moves_within_litters(chart.family)) }
    if round.moves.size == made { return none }
  }

  solution_by(chart, question, argument_from(chart, round.moves, question))
}

fn all_questions(chart: Chart) -> List<Question> {
  var asks: List<Ask> = [:pair, :coat]
  for version in chart.gene.versions() { asks.push(:carries(version)) }
  chart.family.ids().flat_map(hare => asks.map(ask => Question { hare, ask }))
}

// The first round reads the coats. Each later one makes every move that rules out something more.
fn deduce(chart: Chart) -> List<Round> {
  var round = reading_coats(chart)
  var rounds: List<Round> = [round]
  between_relatives = moves_between_relatives(chart.family)
  for _ in 0..longest_chain {
    round.advance(chart, between_relatives)
    rounds.push(round)
  }

  rounds
}

fn reading_coats(chart: Chart) -> Round {
  coats = chart.family.ids().filter(id => chart.coats[id] is not none).map(id => Move.coat(id))
  var round = Round { moves: [], known: nothing_known(chart) }
  round.advance(chart, coats)
  round
}

fn Round.settles(self, chart: Chart, question: Question) -> Bool {
  question.ask.agreed_answer(chart.gene, @known[question.hare]) is not none
}

fn Round.advance(edit self, chart: Chart, moves: [Move]) {
  useful = moves.filter(move => {
    step = make_move(chart, @known, move)
    step.left.size < @known[step.hare].size
  })

  for move in useful {
    step = make_move(chart, @known, move)
    @known[step.hare] = step.left
    @moves.push(move)
  }
}

// Those that argue from one relative come first, so that they're the ones that pruning keeps.
fn moves_between_relatives(hares: Family) -> List<Move> {
  var from_one = List<Move>(), from_two = List<Move>()
  for young, hare in hares.hares {
    if hare.parents is none { continue }
    from_two.push(:from_parents(young))
    for parent in Sex.all {
      from_one += [:from_parent(young, parent), :from_young(young, parent)]
      from_two.push(:from_young_and_mate(young, parent))
    }
  }

  from_one + from_two
}

// Those that weigh the fewest young come first, so that they're the ones that pruning keeps.
fn moves_within_litters(hares: Family) -> List<Move> {
  hares.litters()
    .flat_map(litter => siblings.groups_of(litter))
    .filter(group => group.ids().size > 1)
    .sorted_by(group => group.ids().size)
    .flat_map(group => group.litter(hares).members().map(member => Move.from_litter(member, group)))
}

fn short_argument(chart: Chart, rounds: [Round], question: Question) -> List<Move>? {
  depth = try rounds.find_where(round => round.settles(chart, question))
  if depth == 0 { none } else { argument_from(chart, rounds[depth].moves, question) }
}

// Returns just those of the moves that the answer needs, in an order that reads well.
fn argument_from(chart: Chart, moves: [Move], question: Question) -> List<Move> {
  relevant = leading_to(chart.family, moves, question.hare).sorted().map(at => moves[at])
  needed = pruned(chart, question, relevant)

  // A move may say more in its new place, and make another unnecessary.
  pruned(chart, question, leading_to(chart.family, needed, question.hare).map(at => needed[at]))
}

// Drops each move that the answer can do without, starting from the last.
fn pruned(chart: Chart, question: Question, take moves: List<Move>) -> List<Move> {
  for at in reverse 0..moves.size {
    move = moves.remove(at)
    if solution_by(chart, question, moves) is none { moves.insert(at, move) }
  }

  moves
}

// Returns the positions of the moves that bear on the hare, in an order that reads well: each comes
// soon after those that it builds on.
fn leading_to(hares: Family, moves: [Move], hare: HareId) -> List<Size> {
  var order = Set<Size>()
  add_moves_about(hares, moves, hare, edit order)
  order.into_list()
}

fn add_moves_about(hares: Family, moves: [Move], hare: HareId, edit order: Set<Size>) {
  for at, move in moves {
    if move.subject(hares) != hare or order.has(at) { continue }
    for source in move.sources(hares) { add_moves_about(hares, moves[..at], source, edit order) }
    order.add(at)
  }
}
