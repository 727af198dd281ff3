import ./masks

type FewGenerations = Int where 2 <= it <= 7

test "a family has the generations asked for, and its history fits its chart" (
  seed: Int,
  generations: FewGenerations,
  share: Percent,
) {
  var rng = random.new(seed)
  coat_gene = masks.parse("black > brown > cream, white > cream")
  hares = random_family(generations, edit rng)
  history = random_history(coat_gene, hares, edit rng)
  shown = hide_coats(coat_gene, hares, history, share, edit rng)
  expect hares.hares.map(hare => hare.generation).max() == generations - 1
  expect shown.allows(history)
  expect (100 * shown.coats.count(coat => coat is none) - share * history.size).abs() <= 50
}

test "two carriers have young in Mendel's proportions" {
  var rng = random.new(1), hares = Family(:doe), counts = [0, 0, 0]
  hares.add_litter(0, List.filled(40, Sex.buck))
  coat_gene = masks.parse("black > white")
  for _ in 0..400 {
    history = random_history(coat_gene, hares, edit rng)
    if history[0] != Pair(0, 1) or history[1] != Pair(0, 1) { continue }
    for pair in history[2..] { counts[pair.first + pair.second] += 1 }
  }

  for white_copies, percent in [25, 50, 25] {
    expect (100 * counts[white_copies] / counts.sum() - percent).abs() <= 3
  }
}
