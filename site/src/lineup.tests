import ./notation { read_record, write_record }

test "the copies are shuffled, each in its own way" {
  lineup = Lineup(read_record("W".repeat(20) + "L".repeat(20)), 7)
  expect Set.of(lineup.tables).size == 12
  expect lineup.own_streak(:ends) == 20 and lineup.copies_as_bad(:ends) == 0
}

test "the record is about equally likely to be on any table" {
  var times = [0; 12]
  for seed in 0..1200 { times[Lineup([:win, :loss], seed).own_seat] += 1 }
  expect times.all(count => 65 <= count <= 135)
}

test "a copy is about equally likely to be in any order" {
  var times = Map<Text, Int>()
  for seed in 0..600 {
    lineup = Lineup(read_record("WWLL"), seed)
    for seat, served in lineup.tables {
      if seat != lineup.own_seat { times.get_or_insert(write_record(served), 0) += 1 }
    }
  }

  expect times.size == 6 and times.all((_, count) => 1000 <= count <= 1200)
}

test "a copy that ties with the player counts as being as bad" {
  lineup = Lineup(read_record("LLL"), 1)
  expect lineup.copies_as_bad(:ends) == 11
  expect lineup.judge((lineup.own_seat + 1) % 12) == :identical_copy
}
