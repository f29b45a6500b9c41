// An exact chance, how it compares with a threshold, and how it's rounded for showing.
import big { Integer }
import ./threshold { Preset, Threshold, is_rarer }

// So many orderings, out of so many.
pub type Chance { pub readonly count: Integer, pub readonly total: Integer }
  claim @total.value() >= 1
  claim 0 <= @count.value() <= @total.value()

pub fn Chance.new(count: Integer, total: Integer) -> Chance {
  proved require total.value() >= 1 and 0 <= count.value() <= total.value()

  Chance { count, total }
}

// Odds that equal the threshold aren't below it.
pub fn Chance.is_below(self, threshold: Threshold) -> Bool {
  claim result == is_rarer(@count.value(), @total.value(), threshold)

  @count.mul_int(10_000).compare(@total.mul_int(threshold.hundredths)) < 0
}

pub fn Chance.is_below_a_billionth(self) -> Bool {
  claim result == (@count.value() * 1_000_000_000 < @total.value())

  @count.mul_int(1_000_000_000).compare(@total) < 0
}

// The chance in tenths of a percent, rounded down.
pub fn Chance.thousandths(self) -> Int {
  claim never panics except ["deep recursion"]
  claim 0 <= result <= 1000
  claim result * @total.value() <= 1000 * @count.value() < (result + 1) * @total.value()

  @parts_in(1000)
}

fn Chance.parts_in(self, whole: Size) -> Int {
  claim never panics except ["deep recursion"]
  claim 0 <= result <= whole
  claim result * @total.value() <= whole * @count.value() < (result + 1) * @total.value()

  division = @count.mul_int(whole).div_rem_floor(@total) else panic("there's always an ordering")
  division.quotient.to_int() else panic("a chance is at most 1")
}

// How many decimals a percentage has, and what the last of them is worth in hundredths.
pub table Decimals | step: Int {
  one              | 10
  two              | 1
}

// A percentage that's been rounded down, in hundredths.
pub data Rounded { hundredths: Int, decimals: Decimals }

pub fn Chance.to_one_decimal(self) -> Rounded {
  Rounded { hundredths: 10 * @thousandths(), decimals: :one }
}

// The chance for showing beside a threshold. It gets a second decimal if the first leaves it open
// which side it's on.
pub fn Chance.rounded(self, threshold: Threshold) -> Rounded {
  spec step = result.decimals.step
  claim never panics except ["deep recursion"]
  claim 0 <= result.hundredths <= 10_000
  claim step is 1 | 10 and result.hundredths % step == 0
  claim result.hundredths * @total.value() <= 10_000 * @count.value()
  claim 10_000 * @count.value() < (result.hundredths + step) * @total.value()

  // Whatever digits were dropped, the figure is on the same side of the threshold as the chance.
  claim if is_rarer(@count.value(), @total.value(), threshold) {
    result.hundredths + step <= threshold.hundredths
  } else {
    result.hundredths >= threshold.hundredths
  }

  claim every preset: Preset {
    if threshold == preset.threshold() { result.decimals == :one and step == 10 }
  }

  coarse = @to_one_decimal()
  if coarse.hundredths < threshold.hundredths < coarse.hundredths + coarse.decimals.step {
    Rounded { hundredths: @parts_in(10_000), decimals: :two }
  } else {
    coarse
  }
}

// The chance as "1 in" this many, for showing. That's rounded up, which rounds the chance down,
// unless it would then pass the threshold.
pub fn Chance.one_in(self, threshold: Threshold) -> Integer {
  require not @count.is_zero()

  // It reads as rarer than the threshold just when it is, and it's out by less than one.
  claim is_rarer(1, result.value(), threshold)
    == is_rarer(@count.value(), @total.value(), threshold)
  claim (result.value() - 1) * @count.value() < @total.value()
  claim (result.value() + 1) * @count.value() > @total.value()

  // A usual threshold is 1 in a whole number, which rounding up never passes.
  claim every preset: Preset {
    if threshold == preset.threshold() { result.value() * @count.value() >= @total.value() }
  }

  one = Integer.from_int(1)
  rounded_up = @total.div_rounded(@count, :ceiling) else panic("the count isn't zero")
  proof rounding_up_is_close(@count.value(), @total.value(), rounded_up.value(), threshold)
  reads_as_below = Chance { count: one, total: rounded_up }.is_below(threshold)
  if reads_as_below and not @is_below(threshold) { rounded_up.sub(one) } else { rounded_up }
}

// Rounding up keeps a chance that's below a threshold there. If it takes any other below, then the
// division wasn't exact, and rounding down doesn't.
proof fn rounding_up_is_close(count: Int, total: Int, up: Int, threshold: Threshold) {
  require count >= 1, (up - 1) * count < total <= up * count
  claim if is_rarer(count, total, threshold) { is_rarer(1, up, threshold) }
  claim if is_rarer(1, up, threshold) and not is_rarer(count, total, threshold) {
    total < up * count and not is_rarer(1, up - 1, threshold)
  }
}

// The chance as a number from 0 to 1, which is only for drawing.
pub fn Chance.share(self) -> F64 {
  @count.divide_to_float(@total) else panic("a chance is at most 1")
}
