// Writes counts and chances for people to read.
import ./odds { Chance }

pub fn percent(chance: Chance) -> Text {
  thousandths = chance.thousandths()
  if chance.count.is_zero() { return "0%" }
  if thousandths == 0 { return "<0.1%" }
  if thousandths == 1000 { return "100%" }
  "{thousandths / 10}.{thousandths % 10}%"
}
