// Writes counts and chances for people to read.
import ./odds { Chance, Threshold }

pub fn percent(chance: Chance) -> Text {
  thousandths = chance.thousandths()
  if chance.count.is_zero() { return "0%" }
  if thousandths == 0 { return "<0.1%" }
  if thousandths == 1000 { return "100%" }
  "{thousandths / 10}.{thousandths % 10}%"
}

pub fn threshold_text(threshold: Threshold) -> Text {
  thousandths = 1000 / threshold.one_in
  tenths = if thousandths % 10 == 0 { "" } else { ".{thousandths % 10}" }
  "{thousandths / 10}{tenths}% (1 in {threshold.one_in.with_commas()})"
}
