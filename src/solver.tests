import random
import ./breeding
import ./masks
import ./samples { Rules, all_histories, chart_of, family_of, small_families }

fn solved(shown: Chart) -> List<Text> {
  possible_pairs(shown).map(pairs => pairs.map(pair => shown.gene.pair_text(pair)).join(" "))
}

test "a white young hare shows that both black parents are carriers" {
  expect solved(chart_of("black > white", [(0, 2)], "black, black, white, black"))
    == ["Bw", "Bw", "ww", "BB Bw"]
}

test "sixty black young by a white buck don't prove that their mother is pure" {
  shown = chart_of("black > white", [(0, 60)], "black, white" + ", black".repeat(60))
  expect solved(shown)[..3] == ["BB Bw", "ww", "Bw"]
}

test "three young together rule out what none does alone" {
  shown =
    chart_of("red, white, tan, black", [(0, 3)], "?, ?, red and white, tan and black, red and tan")
  expect solved(shown)[..2] == ["RB WT", "RB WT"]
}

test "a coat says something about a grandparent" {
  litters: List<(Size, Size)> = [(0, 2), (2, 1), (3, 1)]
  expect solved(chart_of("red, white, tan", litters, "red, ?, ?, ?, ?, white, red, ?"))[1]
    == "RW WW WT"
}

test "an impossible chart leaves no pair for anyone" {
  expect solved(chart_of("black > white", [(0, 2)], "white, white, black, ?")) == ["", "", "", ""]
}

test "agrees with a list of every history" (
  seed: Int,
  rules: Rules,
  hidden: breeding.Percent,
  swaps_a_coat: Bool,
) {
  var rng = random.new(seed)
  coat_gene = masks.parse(rules.text)
  hares = family_of(small_families[rng.below(small_families.size)])
  history = breeding.random_history(coat_gene, hares, edit rng)
  var shown = breeding.hide_coats(coat_gene, hares, history, hidden, edit rng)

  // This may leave a chart that no history fits.
  if swaps_a_coat { shown.coats.swap(0, rng.below(history.size)) }
  histories = all_histories(shown, hares.ids())
  for id, pairs in possible_pairs(shown) {
    expect Set.of(pairs) == Set.of(histories.map(each => each[id]))
  }
}
