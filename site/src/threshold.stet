// The threshold that odds have to fall below to be unusual.

// From 0.01% to 20%, in hundredths of a percent, so that nothing about it is ever rounded.
pub type Hundredths = Int where 1 <= it <= 2000

pub data Threshold { hundredths: Hundredths }

// The four usual thresholds.
pub table Preset | hundredths: Hundredths {
  lenient        | 1000
  usual          | 500
  strict         | 100
  severe         | 10
}

pub fn Preset.threshold(self) -> Threshold { Threshold { hundredths: @hundredths } }

// Whether `count` out of `total` is below a threshold. Odds that equal it aren't.
pub spec fn is_rarer(count: Int, total: Int, threshold: Threshold) -> Bool {
  count * 10_000 < threshold.hundredths * total
}

pub proof fn presets_are_one_in(count: Int, total: Int) {
  claim is_rarer(count, total, Preset.lenient.threshold()) == (count * 10 < total)
  claim is_rarer(count, total, Preset.usual.threshold()) == (count * 20 < total)
  claim is_rarer(count, total, Preset.strict.threshold()) == (count * 100 < total)
  claim is_rarer(count, total, Preset.severe.threshold()) == (count * 1000 < total)
}

// A threshold's percentage, without its sign or any trailing zeros.
pub fn write_threshold(threshold: Threshold) -> Text {
  (whole, decimals) = (threshold.hundredths / 100, threshold.hundredths % 100)
  if decimals == 0 { return "{whole}" }
  if decimals % 10 == 0 { "{whole}.{decimals / 10}" } else { "{whole}.{decimals.zero_pad(2)}" }
}
