// Writes counts and chances for people to read.
import big { Integer }
import ./chance { Chance, Rounded }
import ./record { Mix }
import ./threshold { Threshold, write_threshold }

pub fn mix_text(mix: Mix) -> Text {
  draws = if mix.draws == 0 { "" } else { ", {mix.draws.with_noun("draw", "draws")}" }
  "{mix.wins.with_noun("win", "wins")}{draws} and {mix.losses.with_noun("loss", "losses")}"
}

// Odds that get a verdict.
pub fn percent(chance: Chance, threshold: Threshold) -> Text {
  percent_text(chance, chance.rounded(threshold))
}

// The odds of one of the mound's columns, which get no verdict.
pub fn column_percent(chance: Chance) -> Text { percent_text(chance, chance.to_one_decimal()) }

fn percent_text(chance: Chance, rounded: Rounded) -> Text {
  if chance.count.is_zero() { return "0%" }
  if rounded.hundredths == 10_000 { return "100%" }

  (sign, hundredths) = if rounded.hundredths == 0 {
    ("<", rounded.decimals.step)
  } else {
    ("", rounded.hundredths)
  }

  last_digit = if rounded.decimals == :two { "{hundredths % 10}" } else { "" }
  "{sign}{hundredths / 100}.{hundredths / 10 % 10}{last_digit}%"
}

// A chance in a sentence, where one that's too small for a percentage still deserves a figure.
pub fn in_words(chance: Chance, threshold: Threshold) -> Text {
  require not chance.count.is_zero()

  if chance.thousandths() > 0 { return percent(chance, threshold) }
  if chance.is_below_a_billionth() { return "fewer than 1 in a billion" }
  "about 1 in {grouped(chance.one_in(threshold))}"
}

pub fn threshold_text(threshold: Threshold) -> Text {
  percentage = "{write_threshold(threshold)}%"
  if 10_000 % threshold.hundredths != 0 { return percentage }
  "{percentage} (1 in {(10_000 / threshold.hundredths).with_commas()})"
}

// Writes a count in full, with commas between its thousands.
pub fn grouped(count: Integer) -> Text {
  digits = count.decimal()
  var text = ""
  for at in 0..digits.size {
    if at > 0 and (digits.size - at) % 3 == 0 { text.push(',') }
    text.add(digits[at..at + 1])
  }

  text
}
