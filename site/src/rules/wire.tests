const wire = Wire { slice_time: 10, levels: [true, false, false, true, false] }

test "an edge belongs to the level that follows it, and the wire rests high" {
  expect [-1, 9, 10, 29, 30, 49, 50].map(time => wire.level_at(time))
    == [true, true, false, false, true, false, true]
}

test "a wire that is already low has to rise before it can fall" {
  expect wire.next_fall(10) == 10
  expect wire.next_fall(11) == 40
  expect wire.next_fall(41) is none
}

test "neighboring slices of one level are drawn as one run" {
  expect wire.runs(1, 7).map(run => (run.from, run.to, run.is_high))
    == [(1, 3, false), (3, 4, true), (4, 5, false), (5, 7, true)]
}
