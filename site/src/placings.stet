// Shows that counting orderings with draws comes down to counting patterns without them. None of
// this is ever run.
import ./orderings {
  all_avoid, avoiding, by_last_result, ending_under, is_spoiled, luckier, meaning_of_terms,
  orderings, orderings_of, reaching, recurrence, some_ordering_exists, without_wins,
}
import ./record { DrawRule, Mix }

// The ways of interleaving two kinds of result.
pub spec fn ways(these: Int, those: Int) -> Int { orderings(these, 0, those).size }

// How many orderings each pattern stands for.
pub spec fn placings(wins: Int, draws: Int, losses: Int, rule: DrawRule) -> Int {
  match rule {
    :ends => ways(wins, draws)
    :skipped => ways(wins + losses, draws)
    :adds => ways(losses, draws)
  }
}

// A pattern's wins are the results that end a streak, and its losses are those that add to one.
pub spec fn pattern_wins(wins: Int, draws: Int, rule: DrawRule) -> Int {
  if rule == :ends { wins + draws } else { wins }
}

pub spec fn pattern_losses(losses: Int, draws: Int, rule: DrawRule) -> Int {
  if rule == :adds { losses + draws } else { losses }
}

pub proof fn luckier_by_pattern(wins: Int, draws: Int, losses: Int, rule: DrawRule, streak: Int) {
  claim luckier(orderings(wins, draws, losses), rule, streak)
    == placings(wins, draws, losses, rule)
      * avoiding(pattern_wins(wins, draws, rule), pattern_losses(losses, draws, rule), streak)

  if streak >= 1 {
    match rule {
      :ends => when_draws_end(wins, draws, losses, streak, streak)
      :skipped => when_draws_are_skipped(wins, draws, losses, streak, streak)
      :adds => when_draws_add(wins, draws, losses, streak, streak)
    }
  }
}

pub proof fn all_by_pattern(mix: Mix, rule: DrawRule) {
  spec each_pattern = placings(mix.wins, mix.draws, mix.losses, rule)
  claim orderings_of(mix).size == each_pattern * ways(mix.enders(rule), mix.adders(rule))

  // Every ordering avoids a streak that's longer than the whole record.
  spec too_long = mix.wins + mix.draws + mix.losses + 1
  each_has_all_results(mix.wins, mix.draws, mix.losses)
  luckier_by_pattern(mix.wins, mix.draws, mix.losses, rule, too_long)
  all_avoid(mix.enders(rule), mix.adders(rule), too_long)
}

pub proof fn some_placing_exists(mix: Mix, rule: DrawRule) {
  claim placings(mix.wins, mix.draws, mix.losses, rule) >= 1

  // There's one case for each rule.
  some_ordering_exists(mix.wins, mix.draws)
  some_ordering_exists(mix.wins + mix.losses, mix.draws)
  some_ordering_exists(mix.losses, mix.draws)
}

pub proof fn none_reach(mix: Mix, rule: DrawRule) {
  spec too_long = mix.adders(rule) + 1
  claim reaching(mix, rule, too_long) == 0

  all_by_pattern(mix, rule)
  luckier_by_pattern(mix.wins, mix.draws, mix.losses, rule, too_long)
  all_avoid(mix.enders(rule), mix.adders(rule), too_long)
}

pub proof fn spoiled_by_pattern(wins: Int, draws: Int, losses: Int, rule: DrawRule, streak: Int) {
  spec enders = pattern_wins(wins, draws, rule)
  spec adders = pattern_losses(losses, draws, rule)

  require wins >= 0, draws >= 0, losses >= 0, 1 <= streak <= adders

  spec patterns = if enders == 0 {
    Int(adders == streak)
  } else {
    avoiding(enders - 1, adders - streak, streak)
  }

  claim orderings(wins, draws, losses).count(record => is_spoiled(record, rule, streak))
    == placings(wins, draws, losses - Int(rule == :skipped), rule) * patterns

  if enders == 0 {
    without_wins(adders, streak)
    without_wins(adders - 1, streak)
  } else {
    recurrence(enders, adders, streak)
  }

  meaning_of_terms(wins, draws, losses, rule, streak)
  terms_by_pattern(wins, draws, losses, rule, streak)
}

// The recurrence's other terms come to the same as a pattern's, times the placings of its draws.
proof fn terms_by_pattern(wins: Int, draws: Int, losses: Int, rule: DrawRule, streak: Int) {
  spec enders = pattern_wins(wins, draws, rule)
  spec adders = pattern_losses(losses, draws, rule)

  require wins >= 0, draws >= 0, losses >= 0, adders >= 1

  claim luckier(orderings(wins - 1, draws, losses), rule, streak)
      + luckier(orderings(wins, draws - 1, losses), rule, streak)
      + luckier(orderings(wins, draws, losses - 1), rule, streak)
      - luckier(orderings(wins, draws, losses), rule, streak)
    == placings(wins, draws, losses - Int(rule == :skipped), rule) * (
      avoiding(enders - 1, adders, streak) + avoiding(enders, adders - 1, streak)
        - avoiding(enders, adders, streak)
    )

  luckier_by_pattern(wins, draws, losses, rule, streak)
  luckier_by_pattern(wins - 1, draws, losses, rule, streak)
  luckier_by_pattern(wins, draws - 1, losses, rule, streak)
  luckier_by_pattern(wins, draws, losses - 1, rule, streak)
  match rule {
    :ends => pascal(wins, draws)
    :skipped => pascal(wins + losses, draws)
    :adds => pascal(losses, draws)
  }
}

proof fn pascal(these: Int, those: Int) {
  claim ways(these, those)
    == if these == 0 and those == 0 { 1 } else { ways(these - 1, those) + ways(these, those - 1) }
}

proof fn each_has_all_results(wins: Int, draws: Int, losses: Int) {
  claim every record in orderings(wins, draws, losses) { record.size == wins + draws + losses }
  decreases wins + draws + losses

  if wins >= 0 and draws >= 0 and losses >= 0 and wins + draws + losses >= 1 {
    each_has_all_results(wins - 1, draws, losses)
    each_has_all_results(wins, draws - 1, losses)
    each_has_all_results(wins, draws, losses - 1)
  }
}

spec fn patterns_under(wins: Int, losses: Int, streak: Int, ending: Int) -> Int {
  ending_under(orderings(wins, 0, losses), :ends, streak, ending)
}

// Each of these three takes off the last result, both of the orderings and of their patterns.
proof fn when_draws_end(wins: Int, draws: Int, losses: Int, streak: Int, ending: Int) {
  require 0 <= ending <= streak
  claim ending_under(orderings(wins, draws, losses), :ends, streak, ending)
    == ways(wins, draws) * patterns_under(wins + draws, losses, streak, ending)
  decreases wins + draws + losses

  if wins >= 0 and draws >= 0 and losses >= 0 and wins + draws + losses >= 1 and ending >= 1 {
    pascal(wins, draws)
    by_last_result(wins, draws, losses, :ends, streak, ending)
    by_last_result(wins + draws, 0, losses, :ends, streak, ending)
    when_draws_end(wins - 1, draws, losses, streak, streak)
    when_draws_end(wins, draws - 1, losses, streak, streak)
    when_draws_end(wins, draws, losses - 1, streak, ending - 1)
  }
}

proof fn when_draws_are_skipped(wins: Int, draws: Int, losses: Int, streak: Int, ending: Int) {
  require 0 <= ending <= streak
  claim ending_under(orderings(wins, draws, losses), :skipped, streak, ending)
    == ways(wins + losses, draws) * patterns_under(wins, losses, streak, ending)
  decreases wins + draws + losses

  if wins >= 0 and draws >= 0 and losses >= 0 and wins + draws + losses >= 1 and ending >= 1 {
    pascal(wins + losses, draws)
    by_last_result(wins, draws, losses, :skipped, streak, ending)
    if wins + losses >= 1 { by_last_result(wins, 0, losses, :ends, streak, ending) }
    when_draws_are_skipped(wins - 1, draws, losses, streak, streak)
    when_draws_are_skipped(wins, draws - 1, losses, streak, ending)
    when_draws_are_skipped(wins, draws, losses - 1, streak, ending - 1)
  }
}

proof fn when_draws_add(wins: Int, draws: Int, losses: Int, streak: Int, ending: Int) {
  require 0 <= ending <= streak
  claim ending_under(orderings(wins, draws, losses), :adds, streak, ending)
    == ways(losses, draws) * patterns_under(wins, losses + draws, streak, ending)
  decreases wins + draws + losses

  if wins >= 0 and draws >= 0 and losses >= 0 and wins + draws + losses >= 1 and ending >= 1 {
    pascal(losses, draws)
    by_last_result(wins, draws, losses, :adds, streak, ending)
    by_last_result(wins, 0, losses + draws, :ends, streak, ending)
    when_draws_add(wins - 1, draws, losses, streak, streak)
    when_draws_add(wins, draws - 1, losses, streak, ending - 1)
    when_draws_add(wins, draws, losses - 1, streak, ending - 1)
  }
}
