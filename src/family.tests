test "each litter brings in a mate of the other sex" {
  var family = Family(:doe)
  family.add_litter(0, [:buck, :doe])
  family.add_litter(2, [:doe])
  expect family.ids().map(id => family.name(id)).join(" ")
    == "Aster Bramble Conker Daisy Elsie Fern"
  expect family.hares.map(hare => hare.generation) == [0, 0, 1, 1, 1, 2]
  expect family.litters() == [
    Litter { parents: Couple { mother: 0, father: 1 }, young: [2, 3] },
    Litter { parents: Couple { mother: 4, father: 2 }, young: [5] },
  ]
}

test "no two hares share a name" {
  var family = Family(:buck)
  family.add_litter(0, List.filled_by(200, n => if n % 3 == 0 { Sex.doe } else { Sex.buck }))
  expect Set.of(family.ids().map(id => family.name(id))).size == 202
}
