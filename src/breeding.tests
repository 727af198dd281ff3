import ./masks

type FewGenerations = Int where 2 <= it <= 7

test "a family has the generations asked for, and its history fits its chart" (
  seed: Int,
  generations: FewGenerations,
  share: Percent,
) {
  var rng = random.new(seed)
  coat_gene = masks.parse("black > brown > cream, white > cream")
  hares = random_family(generations, edit rng)
  history = random_history(coat_gene, hares, edit rng)
  shown = hide_coats(coat_gene, hares, history, share, edit rng)
  expect hares.hares.map(hare => hare.generation).max() == generations - 1
  expect shown.allows(history)
  expect (100 * shown.coats.count(coat => coat is none) - share * history.size).abs() <= 50
}

// Returns the hare and all those that it descends from.
fn lineage(hares: Family, id: Size) -> List<Size> {
  parents = hares.hares[id].parents else return [id]
  lineage(hares, parents.mother) + lineage(hares, parents.father) + [id]
}

test "two hares of a generation have litters of two to four, and never by a relative" (
  seed: Int,
  generations: FewGenerations,
) {
  var rng = random.new(seed)
  hares = random_family(generations, edit rng)
  var litters_born = List.filled(generations, 0)
  for litter in hares.litters() {
    mothers_side = Set.of(lineage(hares, litter.parents.mother))
    expect not lineage(hares, litter.parents.father).any(id => mothers_side.has(id))
    expect 2 <= litter.young.size <= 4
    litters_born[hares.hares[litter.young[0]].generation] += 1
  }

  expect litters_born[..2] == [0, 1] and litters_born[2..].all(count => count == 2)
}

test "two carriers have young in Mendel's proportions" {
  var rng = random.new(1), hares = Family(:doe), counts = [0, 0, 0]
  hares.add_litter(0, List.filled(40, Sex.buck))
  coat_gene = masks.parse("black > white")
  for _ in 0..400 {
    history = random_history(coat_gene, hares, edit rng)
    if history[0] != Pair(0, 1) or history[1] != Pair(0, 1) { continue }
    for pair in history[2..] { counts[pair.first + pair.second] += 1 }
  }

  for white_copies, percent in [25, 50, 25] {
    expect (100 * counts[white_copies] / counts.sum() - percent).abs() <= 3
  }
}
