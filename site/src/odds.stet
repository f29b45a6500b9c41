// The exact odds of each streak, and the rule for calling one unusual. Nothing here is
// random, and nothing is decided with a floating-point number.
import big { Integer }
import ./chance { Chance }
import ./counting { count_avoiding, count_interleavings, count_placings }
import ./orderings {
  avoidable_if_losses_fit, each_avoids_or_reaches, orderings_of, reaching, within,
}
import ./placings { all_by_pattern, luckier_by_pattern, some_placing_exists }
import ./record { DrawRule, Mix, Outcome, adders_fit_in_streaks, longest_streak, mix_of }
import ./threshold { Threshold, is_rarer }

// The odds of every streak for some results. `as_bad[streak]` is the number of orderings that have
// a streak at least that long.
pub type Odds {
  pub readonly mix: Mix,
  pub readonly rule: DrawRule,
  total: Integer,
  as_bad: List<Integer>,
}
  claim @total.value() == orderings_of(@mix).size and @total.value() >= 1
  claim @as_bad.size == @mix.adders(@rule) + 2
  claim every streak in 0..@as_bad.size { @as_bad[streak].value() == reaching(@mix, @rule, streak) }

pub fn Odds.new(mix: Mix, rule: DrawRule) -> Odds {
  claim result.mix == mix and result.rule == rule

  (enders, adders) = (mix.enders(rule), mix.adders(rule))
  patterns = count_interleavings(enders, adders)
  placings = count_placings(mix, rule)
  proof all_by_pattern(mix, rule)
  var as_bad = List<Integer>()
  for streak in 0..=adders + 1 {
    proof luckier_by_pattern(mix.wins, mix.draws, mix.losses, rule, streak)
    proof each_avoids_or_reaches(mix, rule, streak)
    as_bad.push(patterns.sub(count_avoiding(enders, adders, streak)).mul(placings))
  }

  Odds { mix, rule, total: patterns.mul(placings), as_bad }
}

pub fn Odds.longest_possible(self) -> Size { @mix.adders(@rule) }

// The chance that a reordering has a streak of this length or longer.
pub fn Odds.at_least(self, streak: Int) -> Chance {
  require 0 <= streak <= @longest_possible()
  claim result.count.value() == reaching(@mix, @rule, streak)
  claim result.total.value() == orderings_of(@mix).size

  Chance(@as_bad[streak], @total)
}

// The chance that a reordering's longest streak is from `shortest` to `longest`, inclusive.
pub fn Odds.between(self, shortest: Int, longest: Int) -> Chance {
  require 0 <= shortest <= longest <= @longest_possible()
  claim result.count.value() == within(@mix, @rule, shortest, longest)
  claim result.total.value() == orderings_of(@mix).size

  Chance(@as_bad[shortest].sub(@as_bad[longest + 1]), @total)
}

pub fn Odds.is_unusual(self, streak: Int, threshold: Threshold) -> Bool {
  require 0 <= streak <= @longest_possible()
  spec as_bad = reaching(@mix, @rule, streak)
  spec total = orderings_of(@mix).size
  claim result == is_rarer(as_bad, total, threshold)

  // Nobody is alarmed by a streak that they couldn't have avoided, or by never having lost.
  claim if as_bad == total or streak == 0 { not result }

  @at_least(streak).is_below(threshold)
}

// The shortest streak that would be unusual, or none if even the longest wouldn't be.
pub fn Odds.shortest_unusual(self, threshold: Threshold) -> Int? {
  claim if result is some(shortest) { 1 <= shortest <= @longest_possible() }

  // Every streak that long or longer is unusual, and no other is.
  claim every streak in 0..=@longest_possible() {
    (result is some(shortest) and streak >= shortest)
      == is_rarer(reaching(@mix, @rule, streak), orderings_of(@mix).size, threshold)
  }

  for streak in 0..=@longest_possible() {
    if @is_unusual(streak, threshold) {
      // A longer streak is no likelier, so it's unusual too.
      prove every longer in streak..=@longest_possible() {
        reaching(@mix, @rule, longer) <= reaching(@mix, @rule, streak)
      }

      return streak
    }
  }

  none
}

// The streak that's left when the results that end one are spread as evenly as they can be.
pub fn Odds.shortest_possible(self) -> Int {
  claim 0 <= result <= @longest_possible()

  // Every ordering has a streak this long, and some have none that's longer.
  claim reaching(@mix, @rule, result) == orderings_of(@mix).size
  claim reaching(@mix, @rule, result + 1) < orderings_of(@mix).size

  (enders, adders) = (@mix.enders(@rule), @mix.adders(@rule))
  shortest = Int(adders).ceil_div(enders + 1)
  proof some_placing_exists(@mix, @rule)
  proof avoidable_if_losses_fit(enders, adders, shortest)
  proof avoidable_if_losses_fit(enders, adders, shortest + 1)
  proof luckier_by_pattern(@mix.wins, @mix.draws, @mix.losses, @rule, shortest)
  proof luckier_by_pattern(@mix.wins, @mix.draws, @mix.losses, @rule, shortest + 1)
  shortest
}

pub proof fn streak_is_possible(odds: Odds, record: [Outcome]) {
  require odds.mix == mix_of(record)
  claim odds.shortest_possible() <= longest_streak(record, odds.rule) <= odds.longest_possible()

  adders_fit_in_streaks(record, odds.rule)
}
