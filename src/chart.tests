import ./masks

test "a history has to obey inheritance and match the coats" {
  var hares = Family(:doe)
  hares.add_litter(0, [:buck])
  shown = Chart {
    gene: masks.parse("black > white"),
    family: hares,
    coats: [:plain(0), none, :plain(1)],
  }

  (pure, carrier, white) = (Pair(0, 0), Pair(0, 1), Pair(1, 1))
  expect shown.allows([carrier, white, white])
  expect not shown.allows([pure, white, white])
  expect not shown.allows([white, white, white])
  expect not shown.allows([carrier, Pair(1, 2), white])
  expect not shown.allows([carrier, white])
}
