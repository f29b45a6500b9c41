import ./notation { read_record }

expect wins_in(read_record("WLLWL")) == 2
expect losses_in(read_record("WLLWL")) == 3

test "the worst streak is found at the start, in the middle and at the end" {
  expect worst_streak(read_record("LLLWLL")) == Streak { start: 0, length: 3 }
  expect worst_streak(read_record("LWLLWWWW")) == Streak { start: 2, length: 2 }
  expect worst_streak(read_record("LLWLLL")) == Streak { start: 3, length: 3 }
}

test "of two equal streaks, the earlier is the worst" {
  expect worst_streak(read_record("WLLWLL")) == Streak { start: 1, length: 2 }
}

test "a record with no losses has a streak of nothing" {
  expect worst_streak(read_record(each("", "WWW"))).length == 0
}
