// The exact odds of each streak, and the rule for calling one unusual. Nothing here is
// random, and nothing is decided with a floating-point number.
import big { Integer }
import ./counting { count_avoiding, count_interleavings, count_placings }
import ./orderings {
  avoidable_if_losses_fit, each_avoids_or_reaches, orderings_of, reaching, within,
}
import ./placings { all_by_pattern, luckier_by_pattern, some_placing_exists }
import ./record { DrawRule, Mix, Outcome, adders_fit_in_streaks, longest_streak, mix_of }
import ./threshold { Preset, Threshold, is_rarer }

// So many orderings, out of so many.
pub type Chance { pub readonly count: Integer, pub readonly total: Integer }
  claim @total.value() >= 1
  claim 0 <= @count.value() <= @total.value()

// Odds that equal the threshold aren't below it.
pub fn Chance.is_below(self, threshold: Threshold) -> Bool {
  claim result == is_rarer(@count.value(), @total.value(), threshold)

  @count.mul_int(10_000).compare(@total.mul_int(threshold.hundredths)) < 0
}

pub fn Chance.is_below_a_billionth(self) -> Bool {
  claim result == (@count.value() * 1_000_000_000 < @total.value())

  @count.mul_int(1_000_000_000).compare(@total) < 0
}

// The chance in tenths of a percent, rounded down.
pub fn Chance.thousandths(self) -> Int {
  claim never panics except ["deep recursion"]
  claim 0 <= result <= 1000
  claim result * @total.value() <= 1000 * @count.value() < (result + 1) * @total.value()

  @parts_in(1000)
}

fn Chance.parts_in(self, whole: Size) -> Int {
  claim never panics except ["deep recursion"]
  claim 0 <= result <= whole
  claim result * @total.value() <= whole * @count.value() < (result + 1) * @total.value()

  division = @count.mul_int(whole).div_rem_floor(@total) else panic("there's always an ordering")
  division.quotient.to_int() else panic("a chance is at most 1")
}

// A percentage that's been rounded down, in hundredths. The step is 10 for one decimal, and 1 for
// two.
pub data Rounded { hundredths: Int, step: Int }

pub fn Chance.to_one_decimal(self) -> Rounded {
  Rounded { hundredths: 10 * @thousandths(), step: 10 }
}

// The chance for showing beside a threshold. It gets a second decimal if the first leaves it open
// which side it's on.
pub fn Chance.rounded(self, threshold: Threshold) -> Rounded {
  claim never panics except ["deep recursion"]
  claim 0 <= result.hundredths <= 10_000
  claim result.step is 1 | 10 and result.hundredths % result.step == 0
  claim result.hundredths * @total.value() <= 10_000 * @count.value()
  claim 10_000 * @count.value() < (result.hundredths + result.step) * @total.value()

  // Whatever digits were dropped, the figure is on the same side of the threshold as the chance.
  claim if is_rarer(@count.value(), @total.value(), threshold) {
    result.hundredths + result.step <= threshold.hundredths
  } else {
    result.hundredths >= threshold.hundredths
  }

  claim every preset: Preset {
    if threshold == preset.threshold() { result.step == 10 }
  }

  coarse = @to_one_decimal()
  if coarse.hundredths < threshold.hundredths < coarse.hundredths + coarse.step {
    Rounded { hundredths: @parts_in(10_000), step: 1 }
  } else {
    coarse
  }
}

// The chance as "1 in" this many, for showing. That's rounded up, which rounds the chance down,
// unless it would then pass the threshold.
pub fn Chance.one_in(self, threshold: Threshold) -> Integer {
  require not @count.is_zero()

  // It reads as rarer than the threshold just when it is, and it's out by less than one.
  claim is_rarer(1, result.value(), threshold)
    == is_rarer(@count.value(), @total.value(), threshold)
  claim (result.value() - 1) * @count.value() < @total.value()
  claim (result.value() + 1) * @count.value() > @total.value()

  // A usual threshold is 1 in a whole number, which rounding up never passes.
  claim every preset: Preset {
    if threshold == preset.threshold() { result.value() * @count.value() >= @total.value() }
  }

  one = Integer.from_int(1)
  rounded_up = @total.div_rounded(@count, :ceiling) else panic("the count isn't zero")
  proof rounding_up_is_close(@count.value(), @total.value(), rounded_up.value(), threshold)
  reads_as_below = Chance { count: one, total: rounded_up }.is_below(threshold)
  if reads_as_below and not @is_below(threshold) { rounded_up.sub(one) } else { rounded_up }
}

// Rounding up keeps a chance that's below a threshold there. If it takes any other below, then the
// division wasn't exact, and rounding down doesn't.
proof fn rounding_up_is_close(count: Int, total: Int, up: Int, threshold: Threshold) {
  require count >= 1, (up - 1) * count < total <= up * count
  claim if is_rarer(count, total, threshold) { is_rarer(1, up, threshold) }
  claim if is_rarer(1, up, threshold) and not is_rarer(count, total, threshold) {
    total < up * count and not is_rarer(1, up - 1, threshold)
  }
}

// The chance as a number from 0 to 1, which is only for drawing.
pub fn Chance.share(self) -> F64 {
  @count.divide_to_float(@total) else panic("a chance is at most 1")
}

// The odds of every streak for some results. `as_bad[streak]` is the number of orderings that have
// a streak at least that long.
pub type Odds {
  pub readonly mix: Mix,
  pub readonly rule: DrawRule,
  total: Integer,
  as_bad: List<Integer>,
}
  claim @total.value() == orderings_of(@mix).size and @total.value() >= 1
  claim @as_bad.size == @mix.adders(@rule) + 2
  claim every streak in 0..@as_bad.size { @as_bad[streak].value() == reaching(@mix, @rule, streak) }

pub fn Odds.new(mix: Mix, rule: DrawRule) -> Odds {
  claim result.mix == mix and result.rule == rule

  (enders, adders) = (mix.enders(rule), mix.adders(rule))
  patterns = count_interleavings(enders, adders)
  placings = count_placings(mix, rule)
  proof all_by_pattern(mix, rule)
  var as_bad = List<Integer>()
  for streak in 0..=adders + 1 {
    proof luckier_by_pattern(mix.wins, mix.draws, mix.losses, rule, streak)
    proof each_avoids_or_reaches(mix, rule, streak)
    as_bad.push(patterns.sub(count_avoiding(enders, adders, streak)).mul(placings))
  }

  Odds { mix, rule, total: patterns.mul(placings), as_bad }
}

pub fn Odds.longest_possible(self) -> Size { @mix.adders(@rule) }

// The chance that a reordering has a streak of this length or longer.
pub fn Odds.at_least(self, streak: Int) -> Chance {
  require 0 <= streak <= @longest_possible()
  claim result.count.value() == reaching(@mix, @rule, streak)
  claim result.total.value() == orderings_of(@mix).size

  Chance { count: @as_bad[streak], total: @total }
}

// The chance that a reordering's longest streak is from `shortest` to `longest`, inclusive.
pub fn Odds.between(self, shortest: Int, longest: Int) -> Chance {
  require 0 <= shortest <= longest <= @longest_possible()
  claim result.count.value() == within(@mix, @rule, shortest, longest)
  claim result.total.value() == orderings_of(@mix).size

  Chance { count: @as_bad[shortest].sub(@as_bad[longest + 1]), total: @total }
}

pub fn Odds.is_unusual(self, streak: Int, threshold: Threshold) -> Bool {
  require 0 <= streak <= @longest_possible()
  spec as_bad = reaching(@mix, @rule, streak)
  spec total = orderings_of(@mix).size
  claim result == is_rarer(as_bad, total, threshold)

  // Nobody is alarmed by a streak that they couldn't have avoided, or by never having lost.
  claim if as_bad == total or streak == 0 { not result }

  @at_least(streak).is_below(threshold)
}

// The shortest streak that would be unusual, or none if even the longest wouldn't be.
pub fn Odds.shortest_unusual(self, threshold: Threshold) -> Int? {
  claim if result is some(shortest) { 1 <= shortest <= @longest_possible() }

  // Every streak that long or longer is unusual, and no other is.
  claim every streak in 0..=@longest_possible() {
    (result is some(shortest) and streak >= shortest)
      == is_rarer(reaching(@mix, @rule, streak), orderings_of(@mix).size, threshold)
  }

  for streak in 0..=@longest_possible() {
    if @is_unusual(streak, threshold) {
      // A longer streak is no likelier, so it's unusual too.
      prove every longer in streak..=@longest_possible() {
        reaching(@mix, @rule, longer) <= reaching(@mix, @rule, streak)
      }

      return streak
    }
  }

  none
}

// The streak that's left when the results that end one are spread as evenly as they can be.
pub fn Odds.shortest_possible(self) -> Int {
  claim 0 <= result <= @longest_possible()

  // Every ordering has a streak this long, and some have none that's longer.
  claim reaching(@mix, @rule, result) == orderings_of(@mix).size
  claim reaching(@mix, @rule, result + 1) < orderings_of(@mix).size

  (enders, adders) = (@mix.enders(@rule), @mix.adders(@rule))
  shortest = Int(adders).ceil_div(enders + 1)
  proof some_placing_exists(@mix, @rule)
  proof avoidable_if_losses_fit(enders, adders, shortest)
  proof avoidable_if_losses_fit(enders, adders, shortest + 1)
  proof luckier_by_pattern(@mix.wins, @mix.draws, @mix.losses, @rule, shortest)
  proof luckier_by_pattern(@mix.wins, @mix.draws, @mix.losses, @rule, shortest + 1)
  shortest
}

pub proof fn streak_is_possible(odds: Odds, record: [Outcome]) {
  require odds.mix == mix_of(record)
  claim odds.shortest_possible() <= longest_streak(record, odds.rule) <= odds.longest_possible()

  adders_fit_in_streaks(record, odds.rule)
}
