// Writes counts and chances for people to read.
import big { Integer }
import ./odds { Chance }
import ./record { Mix }
import ./threshold { Threshold, write_threshold }

pub fn mix_text(mix: Mix) -> Text {
  draws = if mix.draws == 0 { "" } else { ", {mix.draws.with_noun("draw", "draws")}" }
  "{mix.wins.with_noun("win", "wins")}{draws} and {mix.losses.with_noun("loss", "losses")}"
}

pub fn percent(chance: Chance) -> Text {
  thousandths = chance.thousandths()
  if chance.count.is_zero() { return "0%" }
  if thousandths == 0 { return "<0.1%" }
  if thousandths == 1000 { return "100%" }
  "{thousandths / 10}.{thousandths % 10}%"
}

// A chance in a sentence, where one that's too small for a percentage still deserves a figure.
pub fn in_words(chance: Chance) -> Text {
  require not chance.count.is_zero()

  if chance.thousandths() > 0 { return percent(chance) }
  if chance.is_below_a_billionth() { return "fewer than 1 in a billion" }
  "about 1 in {grouped(chance.one_in())}"
}

pub fn threshold_text(threshold: Threshold) -> Text {
  percentage = "{write_threshold(threshold)}%"
  if 10_000 % threshold.hundredths != 0 { return percentage }
  "{percentage} (1 in {(10_000 / threshold.hundredths).with_commas()})"
}

// Writes a count in full, with commas between its thousands.
pub fn grouped(count: Integer) -> Text {
  digits = count.decimal()
  var text = ""
  for at in 0..digits.size {
    if at > 0 and (digits.size - at) % 3 == 0 { text.push(',') }
    text.add(digits[at..at + 1])
  }

  text
}
