// The threshold that odds have to fall below to be unusual.
import json { Json }
import unicode

// From 0.01% to 20%, in hundredths of a percent, so that nothing about it is ever rounded.
pub type Hundredths = Int where 1 <= it <= 2000

pub data Threshold { hundredths: Hundredths }
Threshold is Json

// The four usual thresholds.
pub table Preset | hundredths: Hundredths {
  lenient        | 1000
  usual          | 500
  strict         | 100
  severe         | 10
}

pub fn Preset.threshold(self) -> Threshold { Threshold { hundredths: @hundredths } }

// Whether `count` out of `total` is below a threshold. Odds that equal it aren't.
pub spec fn is_rarer(count: Int, total: Int, threshold: Threshold) -> Bool {
  count * 10_000 < threshold.hundredths * total
}

pub proof fn presets_are_one_in(count: Int, total: Int) {
  claim is_rarer(count, total, Preset.lenient.threshold()) == (count * 10 < total)
  claim is_rarer(count, total, Preset.usual.threshold()) == (count * 20 < total)
  claim is_rarer(count, total, Preset.strict.threshold()) == (count * 100 < total)
  claim is_rarer(count, total, Preset.severe.threshold()) == (count * 1000 < total)
}

// A threshold's percentage, without its sign or any trailing zeros.
pub fn write_threshold(threshold: Threshold) -> Text {
  (whole, decimals) = (threshold.hundredths / 100, threshold.hundredths % 100)
  if decimals == 0 { return "{whole}" }
  if decimals % 10 == 0 { "{whole}.{decimals / 10}" } else { "{whole}.{decimals.zero_pad(2)}" }
}

// A number is digits, which may end with a point or a comma and one or two more.
spec fn spells(number: [u8], hundredths: Int) -> Bool {
  size = number.size
  if size >= 2 and number[size - 2] is '.' | ',' {
    has_value(number[..size - 2], number[size - 1..] + ['0'], hundredths)
  } else if size >= 3 and number[size - 3] is '.' | ',' {
    has_value(number[..size - 3], number[size - 2..], hundredths)
  } else {
    has_value(number, [], hundredths)
  }
}

spec fn has_value(whole: [u8], decimals: [u8], hundredths: Int) -> Bool {
  whole.all(byte => byte.is_digit())
    and decimals.all(byte => byte.is_digit())
    and 100 * value_of_digits(whole, 10) + value_of_digits(decimals, 10) == hundredths
}

// Reads a percentage such as "0.25", ",5" or " 3 % ". One that's out of range or has a third
// decimal is refused, since rounding it would use a threshold that wasn't typed.
pub fn read_threshold(text: Str) -> Threshold? {
  claim every threshold: Threshold {
    (result == threshold) == spells(number_in(text), threshold.hundredths)
  }

  claim never panics

  number = number_in(text)
  (whole, fraction) = number.cut(if number.has(',') { ',' } else { '.' })
  percent = if whole.is_empty() { 0 } else { try whole.parse_digits(10) }
  decimals = fraction else "0"
  if percent > 20 or decimals.size > 2 { return none }

  scale = if decimals.size == 1 { 10 } else { 1 }
  Threshold { hundredths: try Hundredths.of(100 * percent + scale * try decimals.parse_digits(10)) }
}

// What's left without a closing % and the spaces around the number.
fn number_in(text: Str) -> Str {
  trimmed = unicode.trim(text)
  unicode.trim(trimmed.strip_suffix("%") else trimmed)
}

// What the page writes in the field is never refused, and reads back as itself.
pub proof fn threshold_reads_back(threshold: Threshold) {
  claim read_threshold(write_threshold(threshold)) == threshold
}
