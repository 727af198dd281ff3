import ./naming

// Black and white both mask cream, and neither masks the other.
fn example_gene() -> Gene {
  Gene {
    labels: [
      Label { name: "black", letter: 'B', color: "#000000" },
      Label { name: "white", letter: 'W', color: "#ffffff" },
      Label { name: "cream", letter: 'c', color: "#ffeecc" },
    ],
    masking: Set.of([Pair(0, 2), Pair(1, 2)]),
  }
}

test "a coat shows the versions that aren't masked" {
  gene = example_gene()
  coats =
    gene.pairs().map(pair => "{gene.pair_text(pair)} {naming.coat_text(gene, gene.coat_of(pair))}")
  expect coats.join(", ") == "BB black, BW black and white, Bc black, WW white, Wc white, cc cream"
}

test "a young hare can't get both copies from one parent" {
  gene = example_gene()
  young = gene.pairs().filter(pair => pair.can_come_from(Pair(0, 1), Pair(2, 2)))
  expect young.map(pair => gene.pair_text(pair)).join(" ") == "Bc Wc"
}
