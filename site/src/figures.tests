import ./odds { drawless_odds }
import ./threshold { Preset }

const usual = Preset.usual.threshold()

expect grouped(Integer.from_int(1234567)) == "1,234,567"
expect percent(drawless_odds(2, 3).at_least(3), usual) == "30.0%"
expect percent(drawless_odds(1, 2).at_least(2), usual) == "66.6%"

test "only what's certain is 100%, and only what's impossible is 0%" {
  odds = drawless_odds(10, 10)
  expect [1, 2, 10].map(streak => percent(odds.at_least(streak), usual))
    == ["100%", "99.9%", "<0.1%"]
  expect percent(odds.between(0, 0), usual) == "0%" and column_percent(odds.between(0, 0)) == "0%"
}

test "a sentence gives a percentage for as long as there's one to give" {
  // These are 726 and 121 of 184,756.
  odds = drawless_odds(10, 10)
  expect [8, 9].map(streak => in_words(odds.at_least(streak), usual))
    == ["0.3%", "about 1 in 1,527"]
}

test "a sentence stops counting at 1 in a billion" {
  // These are 19 of 17,672,631,900, and 20 of 35,345,263,800.
  expect in_words(drawless_odds(18, 19).at_least(19), usual) == "about 1 in 930,138,522"
  expect in_words(drawless_odds(19, 19).at_least(19), usual) == "fewer than 1 in a billion"
}

test "odds get a second decimal just where one wouldn't say which side of the threshold they're on" {
  // These are 0.393%, 0.065% and 0.006%.
  odds = drawless_odds(10, 10)
  (hundredths, figures) = each(
    (30, "0.3% <0.1% <0.1%"),
    (31, "0.39% <0.1% <0.1%"),
    (39, "0.39% <0.1% <0.1%"),
    (40, "0.3% <0.1% <0.1%"),
    (5, "0.3% 0.06% <0.01%"),
  )
  expect [8, 9, 10]
      .map(streak => percent(odds.at_least(streak), Threshold { hundredths }))
      .join(" ")
    == figures
  expect percent(drawless_odds(78, 2).at_least(2), Threshold { hundredths: 251 }) == "2.50%"
}

test "rounding to 1 in a whole number doesn't pass the threshold" {
  // These odds are 1 in 3,333.16, and 0.03% is 1 in 3,333.33.
  chance = drawless_odds(8, 29).at_least(24)
  expect [2, 3, 4].map(hundredths => in_words(chance, Threshold { hundredths }))
    == ["about 1 in 3,334", "about 1 in 3,333", "about 1 in 3,334"]
}

test "a threshold has no trailing zeros, and is only 1 in so many if that's a whole number" {
  (hundredths, text) = each(
    (1, "0.01% (1 in 10,000)"),
    (10, "0.1% (1 in 1,000)"),
    (25, "0.25% (1 in 400)"),
    (105, "1.05%"),
    (167, "1.67%"),
    (250, "2.5% (1 in 40)"),
    (300, "3%"),
    (1000, "10% (1 in 10)"),
    (2000, "20% (1 in 5)"),
  )
  expect threshold_text(Threshold { hundredths }) == text
}
