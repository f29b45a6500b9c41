import ./odds { drawless_odds }
import ./record { DrawRule, Outcome }
import ./threshold { Preset }

fn spans(wins: Size, losses: Size, own_streak: Int) -> Text {
  columns_for(drawless_odds(wins, losses), own_streak, none)
    .map(it => "{it.shortest}-{it.longest}")
    .join(" ")
}

expect spans(2, 3, 2) == "1-1 2-2 3-3"
expect spans(5, 0, 0) == "0-0"
expect spans(0, 5, 5) == "5-5"

test "a far-off streak has its own column, and the gap before it has one more" {
  expect spans(10, 10, 10) == "1-2 3-3 4-4 5-5 6-6 7-7 8-9 10-10"
}

test "widely spread streaks share columns" {
  expect spans(1, 39, 27) == "20-20 21-23 24-26 27-29 30-32 33-35 36-38 39-39"
}

test "a few columns cover every possible streak, and start at the player's and the mark" {
  odds = drawless_odds(each(0, 1, 2, 7, 25), each(0, 1, 2, 9, 40))
  unusual_from = each(
    none,
    odds.shortest_unusual(Preset.usual.threshold()),
    odds.shortest_unusual(Preset.severe.threshold()),
  )
  for own_streak in odds.shortest_possible()..=odds.longest_possible() {
    columns = columns_for(odds, own_streak, unusual_from)
    expect columns.size <= if unusual_from is none { 10 } else { 11 }
    expect columns.any(column => column.shortest == own_streak)
    expect unusual_from is none or columns.any(column => column.shortest == unusual_from)
    var next = odds.shortest_possible()
    for column in columns {
      expect column.shortest == next
      next = column.longest + 1
    }

    expect next == odds.longest_possible() + 1
  }
}

test "each table is in its streak's column, on the floor or on another" (
  outcomes: List<Outcome>,
  rule: DrawRule,
  seed: Int,
  threshold: Threshold,
) {
  record = outcomes[..min(outcomes.size, 30)]
  trial = Trial(record, rule, seed)
  mound = Mound(trial, threshold)
  for seat, spot in mound.spots {
    column = mound.columns[spot.column]
    expect column.shortest <= trial.lineup.streaks(trial.odds.rule)[seat] <= column.longest
    expect mound.spots.count(other => other == spot) == 1
    expect spot.level == 0 or mound.spots.has(Spot { ..spot, level: spot.level - 1 })
  }
}

test "the mound has room for every stack and bar, and no table is on top of the player's" (
  outcomes: List<Outcome>,
  rule: DrawRule,
  seed: Int,
  threshold: Threshold,
) {
  trial = Trial(outcomes[..min(outcomes.size, 30)], rule, seed)
  mound = Mound(trial, threshold)
  own = mound.spots[trial.lineup.own_seat]
  expect mound.spots.all(spot => F64(spot.level + 1) <= mound.height())
  expect mound.columns.all(column => mound.bar_height(column) <= mound.height())
  expect not mound.spots.has(Spot { ..own, level: own.level + 1 })
}
