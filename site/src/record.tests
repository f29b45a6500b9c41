import ./notation { read_record }

expect mix_of(read_record("WLLWL")) == Mix { wins: 2, draws: 0, losses: 3 }
expect mix_of([:draw, :loss, :draw]) == Mix { wins: 0, draws: 2, losses: 1 }

test "the worst streak is found at the start, in the middle and at the end" {
  rule = each(DrawRule.all)
  expect worst_streak(read_record("LLLWLL"), rule) == Streak { from: 0, to: 3, length: 3 }
  expect worst_streak(read_record("LWLLWWWW"), rule) == Streak { from: 2, to: 4, length: 2 }
  expect worst_streak(read_record("LLWLLL"), rule) == Streak { from: 3, to: 6, length: 3 }
}

test "of two equal streaks, the earlier is the worst" {
  expect worst_streak(read_record("WLLWLL"), :ends) == Streak { from: 1, to: 3, length: 2 }
}

test "a record with no losses has a streak of nothing" {
  expect worst_streak(read_record(each("", "WWW")), :ends).length == 0
}

test "a draw ends a streak, is skipped or adds to it" {
  record: List<Outcome> = [:win, :loss, :loss, :draw, :loss, :win]
  expect worst_streak(record, :ends) == Streak { from: 1, to: 3, length: 2 }
  expect worst_streak(record, :skipped) == Streak { from: 1, to: 5, length: 3 }
  expect worst_streak(record, :adds) == Streak { from: 1, to: 5, length: 4 }
}
