import ./samples { chart_of }

fn answer(shown: Chart, hare: HareId, ask: question.Ask, moves: [Move]) -> Answer? {
  solution_by(shown, Question { hare, ask }, moves)?.answer
}

test "a white son settles his black mother's pair, and both coats are needed" {
  shown = chart_of("black > white", [(0, 1)], "black, ?, white")
  expect answer(shown, 0, :pair, [:coat(0), :coat(2), :from_young(2, :doe)]) == :pair(Pair(0, 1))
  expect answer(shown, 0, :pair, [:coat(0), :from_young(2, :doe)]) is none
  expect answer(shown, 0, :pair, [:coat(2), :from_young(2, :doe)]) is none
  expect answer(shown, 1, :carries(1), [:coat(2), :from_young(2, :buck)]) == :carries(true)
}

test "a copy that the mother lacks came from the father" {
  shown = chart_of("black > white", [(0, 1)], "white, ?, black")
  moves: List<Move> = [:coat(0), :coat(2), :from_young_and_mate(2, :buck)]
  expect answer(shown, 1, :coat, moves) == :coat(:plain(0))
  expect answer(shown, 1, :pair, moves) is none
}

test "parents settle what their young can have" {
  shown = chart_of("black > brown > cream", [(0, 1)], "brown, cream, ?")
  expect answer(shown, 2, :carries(0), [:coat(0), :coat(1), :from_parents(2)]) == :carries(false)
  expect answer(shown, 2, :carries(2), [:coat(1), :from_parent(2, :buck)]) == :carries(true)
  expect answer(shown, 2, :coat, [:coat(0), :coat(1), :from_parents(2)]) is none
}

test "no number of black young shows that their mother is pure" {
  shown = chart_of("black > white", [(0, 60)], "black, white" + ", black".repeat(60))
  var moves: List<Move> = [:coat(0), :coat(1)]
  for young in 2..62 {
    moves += [:coat(young), :from_parents(young), :from_young_and_mate(young, :doe)]
  }

  for eldest in 2..=54 {
    moves.push(:from_litter(0, Siblings { eldest, chosen: 0xff }))
  }

  expect answer(shown, 0, :pair, moves) is none
  expect answer(shown, 0, :carries(1), moves) is none
}
