import ./odds { drawless_odds }

test "a chance can be drawn, from the impossible to the certain" {
  odds = drawless_odds(2, 3)
  expect odds.between(0, 0).share() == 0.0
  expect odds.at_least(3).share() == 0.3
  expect odds.at_least(0).share() == 1.0
}
