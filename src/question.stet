// What the sheet can ask about a hare, and when that has just one answer.
import ./family { HareId }
import ./gene { Coat, Gene, Pair, Version, gives_coat }

pub type Ask = pair | coat | carries(Version)
pub data Question { hare: HareId, ask: Ask }
pub type Answer = pair(Pair) | coat(Coat) | carries(Bool)

// Returns the answer that all of a hare's options give, or none if they disagree.
pub fn Ask.agreed_answer(self, coat_gene: Gene, options: [Pair]) -> Answer? {
  claim if result is some(answer) {
    every pair in options { is_answer(coat_gene, self, pair, answer) }
  }

  answer = @answer_for(coat_gene, try options.first())
  if options.all(pair => @answer_for(coat_gene, pair) == answer) { answer } else { none }
}

pub fn Ask.answer_for(self, coat_gene: Gene, pair: Pair) -> Answer {
  claim is_answer(coat_gene, self, pair, result)
  claim every other: Answer {
    if is_answer(coat_gene, self, pair, other) { other == result }
  }

  match self {
    :pair => :pair(pair)
    :coat => :coat(coat_gene.coat_of(pair))
    :carries(version) => :carries(pair.has(version))
  }
}

// The answer is right for a hare that has this pair.
pub spec fn is_answer(coat_gene: Gene, ask: Ask, pair: Pair, answer: Answer) -> Bool {
  match ask {
    :pair => answer is :pair(said) and said == pair
    :coat => answer is :coat(said) and gives_coat(coat_gene, pair, said)
    :carries(version) =>
      answer is :carries(said) and said == (pair.first == version or pair.second == version)
  }
}
