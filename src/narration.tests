import ./masks
import ./question { Ask, Question }
import ./samples { chart_of }
import ./siblings { Siblings }

// The family is Aster, her mate Bramble and their son Conker.
fn told(coats: Str, hare: HareId, ask: Ask, moves: [Move]) -> List<Text> {
  shown = chart_of("black > brown > cream", [(0, 1)], coats)
  solution = reasoning.solution_by(shown, Question { hare, ask }, moves) else panic("it's settled")
  [wording.answer_for_key(shown.gene, solution.answer), clues_text(shown, solution)]
    + steps_text(shown, solution)
}

test "from a young hare to its parent" {
  expect told("black, ?, cream", 0, :pair, [:coat(0), :coat(2), :from_young(2, :doe)]) == [
    "Bc",
    "Settled by the coats of Aster and Conker.",
    "Aster is black, so she is BB, Bb or Bc.",
    "Conker is cream, so he is cc.",
    "Aster must have passed c to her son Conker. That leaves Bc for Aster.",
  ]
}

test "from a young hare and one parent to the other" {
  expect told("brown, ?, black", 1, :coat, [:coat(2), :coat(0), :from_young_and_mate(2, :buck)])
    == [
      "Black",
      "Settled by the coats of Aster and Conker.",
      "Conker is black, so he is BB, Bb or Bc.",
      "Aster is brown, so she is bb or bc.",
      "Conker's mother, Aster, can only pass on b or c, so Conker got B from his father, Bramble. So Bramble is BB, Bb or Bc.",
      "In each case, his coat is black.",
    ]
}

test "from one parent" {
  expect told("?, cream, ?", 2, :carries(2), [:coat(1), :from_parent(2, :buck)]) == [
    "Yes",
    "Settled by the coat of Bramble.",
    "Bramble is cream, so he is cc.",
    "Conker's father, Bramble, can only pass on c. So Conker is Bc, bc or cc.",
    "In each case, he has a copy of c.",
  ]
}

test "from both parents" {
  expect told("brown, cream, ?", 2, :carries(0), [:coat(0), :coat(1), :from_parents(2)]) == [
    "No",
    "Settled by the coats of Aster and Bramble.",
    "Aster is brown, so she is bb or bc.",
    "Bramble is cream, so he is cc.",
    "Conker got b or c from his mother, Aster, and c from his father, Bramble. So Conker is bc or cc.",
    "In each case, he has no copy of B.",
  ]
}

test "from several young at once" {
  shown = chart_of("black > brown > cream", [(0, 3)], "?, ?, brown, black, cream")
  all_three = Siblings { eldest: 2, chosen: 0b111 }
  moves: List<Move> = [:coat(2), :coat(3), :coat(4), :from_litter(2, all_three)]
  solution =
    reasoning.solution_by(shown, Question { hare: 2, ask: :pair }, moves) else panic("it's settled")
  expect steps_text(shown, solution)[3]
    == "Try each pair that Aster could have with each that Bramble could have, and keep just the matches that could give all of Conker, Daisy and Elder. That leaves bc for Conker."
}

test "a long list is shortened only if nothing is lost" {
  series = masks.parse("black > brown > cream")
  pairs = series.pairs()
  expect options_text(series, pairs) == "could have any pair"
  expect options_text(series, pairs[1..]) == "has a copy of b or c"
  expect options_text(series, pairs[2..]) == "is Bc, bb, bc or cc"
}
