test "a true peak is credited once, to the nearest row" {
  marks = mark(:salt, [28.5, 28.56, 31.82, 50])
  expect marks.names == [none, "Silicon (111)", "Halite (200)", none]
  expect (marks.found_count(), marks.false_count(), marks.true_count()) == (2, 2, 12)
}

test "an empty table misses everything" { expect mark(:gold, []).missed.size == 9 }
