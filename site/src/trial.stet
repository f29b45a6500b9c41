// One record's way through the test, from the guess to the verdict.
import ./chance { Chance }
import ./lineup { Lineup, Seat, table_count }
import ./odds { Odds, streak_is_possible }
import ./orderings { orderings_of, reaching }
import ./record { DrawRule, Outcome, has_draws, longest_streak, mix_of }
import ./threshold { Threshold, is_rarer }

// A player who gives up has picked no table.
pub type Stage = guessing | revealed(picked: Seat?) | swept

pub table Verdict | label: Str {
  ordinary        | "Ordinary"
  unusual         | "Unusual"
  cant_tell       | "Can't tell"
}

// How many shuffled copies the player has seen, and how many of them did at least as badly. That's
// counted under every rule as they're dealt, since the player may choose another later.
pub data Tally { copies: Int = 0, if_ends: Int = 0, if_skipped: Int = 0, if_adds: Int = 0 }

pub fn Tally.as_bad(self, rule: DrawRule) -> Int {
  match rule {
    :ends => @if_ends
    :skipped => @if_skipped
    :adds => @if_adds
  }
}

fn Tally.adding(self, lineup: Lineup) -> Tally {
  Tally {
    copies: @copies + table_count - 1,
    if_ends: @if_ends + lineup.copies_as_bad(:ends),
    if_skipped: @if_skipped + lineup.copies_as_bad(:skipped),
    if_adds: @if_adds + lineup.copies_as_bad(:adds),
  }
}

// Every streak in a trial is measured by the rule that its odds have.
pub type Trial {
  pub readonly seed: Int,
  pub readonly lineup: Lineup,
  pub readonly odds: Odds,
  pub readonly stage: Stage = :guessing,
  pub readonly tally: Tally,
}
  claim @odds.mix == mix_of(@lineup.record)
  // A record without draws is treated the same, whatever was last chosen.
  claim has_draws(@lineup.record) or @odds.rule == :ends
  // Nothing changes the record, only a new rule changes its odds, and only shuffling again changes
  // the tables or the tally.
  claim every method { @lineup.record == old @lineup.record }
  claim every method except [choose_rule] { identical(@odds, old @odds) }
  claim every method except [shuffle_again] {
    identical(self, Trial { ..old self, stage: @stage, odds: @odds })
  }

pub fn Trial.new(record: [Outcome], choice: DrawRule, seed: Int) -> Trial {
  claim result.lineup.record == record and result.stage == :guessing
  claim if has_draws(record) { result.odds.rule == choice }
  claim result.tally.copies == 11
  claim every rule: DrawRule {
    result.tally.as_bad(rule) == result.lineup.copies_as_bad(rule)
  }

  lineup = Lineup(record, seed)
  odds = Odds(mix_of(record), if has_draws(record) { choice } else { :ends })
  Trial { seed, lineup, odds, tally: Tally {}.adding(lineup) }
}

pub fn Trial.choose_rule(edit self, choice: DrawRule) {
  claim if has_draws(@lineup.record) { @odds.rule == choice }
  claim @stage == old @stage

  if has_draws(@lineup.record) { @odds = Odds(@odds.mix, choice) }
}

pub fn Trial.guess(edit self, picked: Seat?) {
  // The first guess stands.
  claim @stage == if old @stage == :guessing { Stage.revealed(picked) } else { old @stage }

  if @stage == :guessing { @stage = :revealed(picked) }
}

pub fn Trial.sweep(edit self) {
  claim @stage == :swept

  @stage = :swept
}

// New copies go straight into the mound if there is one, and otherwise there's a new guess.
pub fn Trial.shuffle_again(edit self, seed: Int) {
  claim @stage == if old @stage == :swept { Stage.swept } else { Stage.guessing }
  claim @tally.copies == old @tally.copies + 11
  claim every rule: DrawRule {
    @tally.as_bad(rule) == (old @tally).as_bad(rule) + @lineup.copies_as_bad(rule)
  }

  @seed = seed
  @lineup = Lineup(@lineup.record, seed)
  @tally = @tally.adding(@lineup)
  if @stage != :swept { @stage = :guessing }
}

// These two counts are defined without the tables, so no seed can affect what's claimed with them.
pub spec fn reorderings(record: [Outcome]) -> Int { orderings_of(mix_of(record)).size }

pub spec fn reorderings_as_bad(record: [Outcome], rule: DrawRule) -> Int {
  reaching(mix_of(record), rule, longest_streak(record, rule))
}

pub fn Trial.own_streak(self) -> Int { @lineup.own_streak(@odds.rule) }

// The chance that a reordering has a streak at least as long as the player's.
pub fn Trial.chance(self) -> Chance {
  claim result.count.value() == reorderings_as_bad(@lineup.record, @odds.rule)
  claim result.total.value() == reorderings(@lineup.record)
  claim never panics

  proof streak_is_possible(@odds, @lineup.record)
  @odds.at_least(@own_streak())
}

// The verdict on the player's streak.
pub fn Trial.verdict(self, threshold: Threshold) -> Verdict {
  claim (result == :unusual) == is_rarer(
    reorderings_as_bad(@lineup.record, @odds.rule),
    reorderings(@lineup.record),
    threshold,
  )
  claim (result == :cant_tell) == is_beyond_telling(@lineup.record, @odds.rule, threshold)
  claim never panics

  proof streak_is_possible(@odds, @lineup.record)
  @verdict_on(@own_streak(), threshold)
}

// The verdict on any streak, for the table of odds.
pub fn Trial.verdict_on(self, streak: Int, threshold: Threshold) -> Verdict {
  require 0 <= streak <= @odds.longest_possible()
  spec as_bad = reaching(@odds.mix, @odds.rule, streak)
  claim (result == :unusual) == is_rarer(as_bad, reorderings(@lineup.record), threshold)
  claim (result == :cant_tell) == is_beyond_telling(@lineup.record, @odds.rule, threshold)

  if @own_streak() >= 2 and @odds.shortest_unusual(threshold) is none { return :cant_tell }
  if @odds.is_unusual(streak, threshold) { :unusual } else { :ordinary }
}

// The player's streak is two or more, but no order of these results would be rare enough.
spec fn is_beyond_telling(record: [Outcome], rule: DrawRule, threshold: Threshold) -> Bool {
  longest_streak(record, rule) >= 2 and every streak in 0..=mix_of(record).adders(rule) {
    not is_rarer(reaching(mix_of(record), rule, streak), reorderings(record), threshold)
  }
}
