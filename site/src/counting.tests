// Tries every string of W and L, and shares nothing with the recurrence or with its proof.
fn count_by_listing(wins: Size, losses: Size, streak: Size) -> Int {
  var records: List<Text> = [""]
  for _ in 0..wins + losses {
    records = records.map(record => record + "W") + records.map(record => record + "L")
  }

  records.count(
    record => record.replace("L", "").size == wins and not record.contains("L".repeat(streak))
  )
}

test "the recurrence agrees with listing every ordering" {
  (wins, losses) = (each(0..=4), each(0..=5))
  for streak in 0..=losses + 1 {
    expect count_avoiding(wins, losses, streak).to_int() == count_by_listing(wins, losses, streak)
  }
}

test "counts stay exact far beyond 64 bits" {
  // Nothing can have 101 losses in a row, so this is 200 choose 100.
  expect count_avoiding(100, 100, 101).decimal()
    == "90548514656103281165404177077484163874504589675413336841320"

  // Each loss needs a gap of its own, and the 100 wins leave 101 gaps.
  expect count_avoiding(100, 100, 2).decimal() == "101"
}

// Every string with just these letters in it.
fn orders_of(wins: Int, draws: Int, losses: Int) -> List<Text> {
  var records: List<Text> = [""]
  for _ in 0..wins + draws + losses {
    records = records.flat_map(record => [record + "W", record + "D", record + "L"])
    records.retain(
      it => it.count("W") <= wins and it.count("D") <= draws and it.count("L") <= losses
    )
  }

  records
}

fn has_streak(record: Str, draw_as: Str, streak: Size) -> Bool {
  record.replace("D", draw_as).contains("L".repeat(streak))
}

test "with draws, the counts agree with listing every ordering, under each rule" {
  mix = Mix { wins: each(0..=2), draws: each(0..=3), losses: each(0..=3) }
  all = orders_of(mix.wins, mix.draws, mix.losses)
  for (rule, draw_as) in [(DrawRule.ends, "W"), (DrawRule.skipped, ""), (DrawRule.adds, "L")] {
    for streak in 0..=mix.draws + mix.losses + 1 {
      expect count_luckier(mix.wins, mix.draws, mix.losses, rule, streak).to_int()
        == all.count(record => not has_streak(record, draw_as, streak))
    }
  }
}

test "each term of the last step counts what it says" {
  mix = Mix { wins: each(0..=2), draws: each(0..=2), losses: each(0..=3) }
  all = orders_of(mix.wins, mix.draws, mix.losses)
  for (rule, draw_as) in [(DrawRule.ends, "W"), (DrawRule.skipped, ""), (DrawRule.adds, "L")] {
    for streak in 1..=mix.adders(rule) {
      step = last_step(mix, rule, streak)
      so_far = all.filter(record => not has_streak(record[..record.size - 1], draw_as, streak))
      expect step.then_win.to_int() == so_far.count(record => record.ends_with("W"))
      expect step.then_draw.to_int() == so_far.count(record => record.ends_with("D"))
      expect step.then_loss.to_int() == so_far.count(record => record.ends_with("L"))
      expect step.spoiled.to_int() == so_far.count(record => has_streak(record, draw_as, streak))
    }
  }
}
