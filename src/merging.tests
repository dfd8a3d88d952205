test "the most wasteful segments are chosen, and then the smallest" {
  candidates = [
    Candidate { waste: 0, size: 50 },
    Candidate { waste: 7, size: 900 },
    Candidate { waste: 0, size: 10 },
    Candidate { waste: 9, size: 20 },
  ]

  expect choose(candidates, 1) == [false, false, false, true]
  expect choose(candidates, 2) == [false, true, false, true]
  expect choose(candidates, 3) == [false, true, true, true]
  expect choose(candidates, 9) == [true, true, true, true]
  expect choose([], 2).is_empty()
}

test "an unusable segment is never chosen" {
  candidates = [
    Candidate { waste: 9, size: 10, is_unusable: true },
    Candidate { waste: 0, size: 50 },
    Candidate { waste: 7, size: 900 },
  ]

  expect choose(candidates, 1) == [false, false, true]
  expect choose(candidates, 3) == [false, true, true]
}
