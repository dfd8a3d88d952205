test "the floor rises to the last of the best scores, and a show counts once" {
  var floor = Floor(2, 2), scores = List<Int>()
  for (segment, score, rank) in [(0, 9, 0), (0, 9, 0), (0, 5, 3), (0, 9, 0), (1, 7, 0), (1, 7, 1)] {
    floor.note(Place { segment, mark: Mark { score, rank: u32(rank) } })
    scores.push(floor.score)
  }

  expect scores == [Int.min_value(), Int.min_value(), 5, 5, 7, 7]
}
