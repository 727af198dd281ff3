import ./samples { family_of }

test "every group of a litter's young comes once, up to the largest litter that fits" {
  litter = family_of([(0, each(1..=most_siblings))]).litters()[0]
  groups = Set.of(groups_of(litter).map(group => group.ids()))
  expect groups.size == 1 << litter.young.size and groups.has(litter.young)
  expect groups.all(ids => ids.is_sorted() and ids.all(id => litter.young.has(id)))
}
