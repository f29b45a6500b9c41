// The exact odds of each losing streak, and the rule for calling one unusual. Nothing here is
// random, and nothing is decided with a floating-point number.
import big { Integer }
import ./counting { count_avoiding, count_orderings }
import ./orderings { avoidable_if_losses_fit, each_avoids_or_reaches, orderings, reaching, within }
import ./record { Outcome, longest_losses, losses_fit_in_streaks, losses_in, wins_in }

pub table Threshold | one_in: Int {
  lenient           | 10
  usual             | 20
  strict            | 100
  severe            | 1000
}

// So many orderings, out of so many.
pub type Chance { pub readonly count: Integer, pub readonly total: Integer }
  claim @total.value() >= 1
  claim 0 <= @count.value() <= @total.value()

// Odds that equal the threshold aren't below it.
pub fn Chance.is_below(self, threshold: Threshold) -> Bool {
  claim result == (@count.value() * threshold.one_in < @total.value())

  @count.mul_int(threshold.one_in).compare(@total) < 0
}

pub fn Chance.is_below_a_billionth(self) -> Bool {
  claim result == (@count.value() * 1_000_000_000 < @total.value())

  @count.mul_int(1_000_000_000).compare(@total) < 0
}

// The chance in tenths of a percent, for showing. It's rounded down, so that it's always on the
// same side of a threshold as the exact chance is.
pub fn Chance.thousandths(self) -> Int {
  claim never panics except ["deep recursion"]
  claim 0 <= result <= 1000
  claim result * @total.value() <= 1000 * @count.value() < (result + 1) * @total.value()
  claim every threshold: Threshold {
    (result * threshold.one_in < 1000) == (@count.value() * threshold.one_in < @total.value())
  }

  division = @count.mul_int(1000).div_rem_floor(@total) else panic("there's always an ordering")
  division.quotient.to_int() else panic("a chance is at most 1")
}

// The chance as "1 in" this many, for showing. That's rounded up, which rounds the chance down.
pub fn Chance.one_in(self) -> Integer {
  require not @count.is_zero()

  // It reads as rarer than a threshold just when it is, and it's out by less than one.
  claim every threshold: Threshold {
    (result.value() > threshold.one_in) == (@count.value() * threshold.one_in < @total.value())
  }

  claim (result.value() - 1) * @count.value() < @total.value()
  claim (result.value() + 1) * @count.value() > @total.value()

  @total.div_rounded(@count, :ceiling) else panic("the count isn't zero")
}

// The chance as a number from 0 to 1, which is only for drawing.
pub fn Chance.share(self) -> F64 {
  @count.divide_to_float(@total) else panic("a chance is at most 1")
}

// The odds of every streak for some wins and losses. `as_bad[streak]` is the number of orderings
// that have a losing streak at least that long.
pub type Odds {
  pub readonly wins: Size,
  pub readonly losses: Size,
  total: Integer,
  as_bad: List<Integer>,
}
  claim @total.value() == orderings(@wins, @losses).size and @total.value() >= 1
  claim @as_bad.size == @losses + 2
  claim every streak in 0..@as_bad.size {
    @as_bad[streak].value() == reaching(@wins, @losses, streak)
  }

pub fn Odds.new(wins: Size, losses: Size) -> Odds {
  claim result.wins == wins and result.losses == losses

  total = count_orderings(wins, losses)
  var as_bad = List<Integer>()
  for streak in 0..=losses + 1 {
    proof each_avoids_or_reaches(wins, losses, streak)
    as_bad.push(total.sub(count_avoiding(wins, losses, streak)))
  }

  Odds { wins, losses, total, as_bad }
}

// The chance that a reordering has a losing streak of this length or longer.
pub fn Odds.at_least(self, streak: Int) -> Chance {
  require 0 <= streak <= @losses
  claim result.count.value() == reaching(@wins, @losses, streak)
  claim result.total.value() == orderings(@wins, @losses).size

  Chance { count: @as_bad[streak], total: @total }
}

// The chance that a reordering's longest losing streak is from `shortest` to `longest`, inclusive.
pub fn Odds.between(self, shortest: Int, longest: Int) -> Chance {
  require 0 <= shortest <= longest <= @losses
  claim result.count.value() == within(@wins, @losses, shortest, longest)
  claim result.total.value() == orderings(@wins, @losses).size

  Chance { count: @as_bad[shortest].sub(@as_bad[longest + 1]), total: @total }
}

pub fn Odds.is_unusual(self, streak: Int, threshold: Threshold) -> Bool {
  require 0 <= streak <= @losses
  spec as_bad = reaching(@wins, @losses, streak)
  spec total = orderings(@wins, @losses).size
  claim result == (as_bad * threshold.one_in < total)

  // Nobody is alarmed by a streak that they couldn't have avoided, or by never having lost.
  claim if as_bad == total or streak == 0 { not result }

  @at_least(streak).is_below(threshold)
}

// The shortest streak that would be unusual, or none if even losing everything in a row wouldn't
// be.
pub fn Odds.shortest_unusual(self, threshold: Threshold) -> Int? {
  claim if result is some(shortest) { 1 <= shortest <= @losses }

  // Every streak that long or longer is unusual, and no other is.
  claim every streak in 0..=@losses {
    (result is some(shortest) and streak >= shortest)
      == (reaching(@wins, @losses, streak) * threshold.one_in < orderings(@wins, @losses).size)
  }

  for streak in 0..=@losses {
    if @is_unusual(streak, threshold) {
      // A longer streak is no likelier, so it's unusual too.
      prove every longer in streak..=@losses {
        reaching(@wins, @losses, longer) <= reaching(@wins, @losses, streak)
      }

      return streak
    }
  }

  none
}

// The streak that's left when the losses are spread as evenly as they can be around the wins.
pub fn Odds.shortest_possible(self) -> Int {
  claim 0 <= result <= @losses

  // Every ordering has a streak this long, and some have none that's longer.
  claim reaching(@wins, @losses, result) == orderings(@wins, @losses).size
  claim reaching(@wins, @losses, result + 1) < orderings(@wins, @losses).size

  shortest = Int(@losses).ceil_div(@wins + 1)
  proof avoidable_if_losses_fit(@wins, @losses, shortest)
  proof avoidable_if_losses_fit(@wins, @losses, shortest + 1)
  proof each_avoids_or_reaches(@wins, @losses, shortest)
  shortest
}

pub proof fn streak_is_possible(odds: Odds, record: [Outcome]) {
  require odds.wins == wins_in(record), odds.losses == losses_in(record)
  claim odds.shortest_possible() <= longest_losses(record) <= odds.losses

  losses_fit_in_streaks(record)
}
