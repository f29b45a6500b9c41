import ./threshold { Preset }

fn fraction(chance: Chance) -> Text { "{chance.count}/{chance.total}" }

pub fn drawless_odds(wins: Size, losses: Size) -> Odds {
  Odds(Mix { wins, draws: 0, losses }, :ends)
}

test "two wins and three losses, counted by hand" {
  // Only LWLWL has no two losses together, and LLLWW, WLLLW and WWLLL have all three.
  odds = drawless_odds(2, 3)
  expect [0, 1, 2, 3].map(streak => fraction(odds.at_least(streak)))
    == ["10/10", "10/10", "9/10", "3/10"]
  expect fraction(odds.between(2, 2)) == "6/10"
  expect fraction(odds.between(1, 2)) == "7/10"
  expect odds.shortest_unusual(Preset.lenient.threshold()) is none
}

test "odds that equal the threshold aren't unusual" {
  // Two losses are together in 39 of the 780 orderings of 40 results, which is just 1 in 20.
  expect fraction(drawless_odds(38, 2).at_least(2)) == "39/780"
  expect not drawless_odds(38, 2).is_unusual(2, Preset.usual.threshold())
  expect drawless_odds(39, 2).is_unusual(2, Preset.usual.threshold())
}

test "odds are compared with a threshold exactly, even if it isn't 1 in a whole number" {
  // Two losses are together in 2 of every `wins + 2` orders, which is 2.5% and then 1.666…%.
  (wins, highest_ordinary) = each((78, 250), (118, 166))
  odds = drawless_odds(wins, 2)
  expect not odds.is_unusual(2, Threshold { hundredths: highest_ordinary })
  expect odds.is_unusual(2, Threshold { hundredths: highest_ordinary + 1 })
}

test "a stricter threshold takes a longer streak" {
  // By inclusion and exclusion, streaks of 6 to 9 are in 11,011, 3,146, 726 and 121 orderings.
  odds = drawless_odds(10, 10)
  expect fraction(odds.at_least(5)) == "32978/184756"
  expect Preset.all.filter_map(preset => odds.shortest_unusual(preset.threshold())) == [6, 7, 8, 9]
}

test "a record that has only one ordering is never unusual" {
  (wins, losses) = each((0, 0), (9, 0), (0, 30))
  expect fraction(drawless_odds(wins, losses).at_least(losses)) == "1/1"
  expect drawless_odds(wins, losses).shortest_unusual(Preset.lenient.threshold()) is none
}

test "every ordering has the shortest possible streak, and some have no longer one" {
  odds =
    Odds(Mix { wins: each(0..=6), draws: each(0, 1, 4), losses: each(0..=9) }, each(DrawRule.all))
  shortest = odds.shortest_possible()
  expect odds.at_least(shortest).thousandths() == 1000
  expect not odds.between(shortest, shortest).count.is_zero()
}

test "a football season has as many orders under each rule, and its own odds under each" {
  (rule, streak, as_bad, unusual_from, longest) = each(
    (DrawRule.skipped, 5, 138_541_962_719_600, 5, 10),
    (DrawRule.adds, 10, 12_760_912_164_000, 8, 19),
  )
  odds = Odds(Mix { wins: 19, draws: 9, losses: 10 }, rule)
  expect fraction(odds.at_least(streak)) == "{as_bad}/3265124779316400"
  expect odds.shortest_unusual(Preset.usual.threshold()) == unusual_from
    and odds.longest_possible() == longest
}

test "three draws and three losses, counted by hand" {
  // The losses are together in LLLDDD, DLLLDD, DDLLLD and DDDLLL.
  mix = Mix { wins: 0, draws: 3, losses: 3 }
  expect DrawRule.all.map(rule => fraction(Odds(mix, rule).at_least(3)))
    == ["4/20", "20/20", "20/20"]
}
