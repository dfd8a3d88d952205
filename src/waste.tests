test "a search forgets the segments that are gone, but not those newer than it saw" {
  var waste = Waste { by_segment: Map.of_pairs([(1, 10), (2, 20), (4, 40)]) }
  waste.add(Map.of_pairs([(2, 1), (3, 5)]))
  expect waste.by_segment == Map.of_pairs([(2, 21), (3, 5), (4, 40)])
}
