// One record's way through the test, from the guess to the verdict.
import ./lineup { Lineup, Seat, table_count }
import ./odds { Chance, Odds, Threshold, streak_is_possible }
import ./orderings { orderings, reaching }
import ./record { Outcome, longest_losses, losses_in, wins_in }

// A player who gives up has picked no table.
pub type Stage = guessing | revealed(picked: Seat?) | swept

pub table Verdict | label: Str {
  ordinary        | "Ordinary"
  unusual         | "Unusual"
  cant_tell       | "Can't tell"
}

// How many shuffled copies the player has seen, and how many of them did at least as badly.
pub data Tally { copies: Int = 0, as_bad: Int = 0 }

fn Tally.adding(self, lineup: Lineup) -> Tally {
  Tally { copies: @copies + table_count - 1, as_bad: @as_bad + lineup.copies_as_bad() }
}

pub type Trial {
  pub readonly seed: Int,
  pub readonly lineup: Lineup,
  pub readonly odds: Odds,
  pub readonly stage: Stage = :guessing,
  pub readonly tally: Tally,
}
  claim @odds.wins == wins_in(@lineup.record) and @odds.losses == losses_in(@lineup.record)
  // Nothing changes the record or its odds, and only shuffling again changes the tables.
  claim every method {
    @lineup.record == old @lineup.record and identical(@odds, old @odds)
  }
  claim every method except [shuffle_again] { identical(self, Trial { ..old self, stage: @stage }) }

pub fn Trial.new(record: [Outcome], seed: Int) -> Trial {
  claim result.lineup.record == record and result.stage == :guessing
  claim result.tally.copies == 11 and result.tally.as_bad == result.lineup.copies_as_bad()

  lineup = Lineup(record, seed)
  odds = Odds(wins_in(record), losses_in(record))
  Trial { seed, lineup, odds, tally: Tally {}.adding(lineup) }
}

pub fn Trial.guess(edit self, picked: Seat?) {
  // The first guess stands.
  claim @stage == if old @stage == :guessing { Stage.revealed(picked) } else { old @stage }

  if @stage == :guessing { @stage = :revealed(picked) }
}

pub fn Trial.sweep(edit self) {
  claim @stage == :swept

  @stage = :swept
}

// New copies go straight into the mound if there is one, and otherwise there's a new guess.
pub fn Trial.shuffle_again(edit self, seed: Int) {
  claim @stage == if old @stage == :swept { Stage.swept } else { Stage.guessing }
  claim @tally.copies == old @tally.copies + 11
  claim @tally.as_bad == old @tally.as_bad + @lineup.copies_as_bad()

  @seed = seed
  @lineup = Lineup(@lineup.record, seed)
  @tally = @tally.adding(@lineup)
  if @stage != :swept { @stage = :guessing }
}

// These two counts are defined by the record alone, so no seed can affect what's claimed with them.
pub spec fn reorderings(record: [Outcome]) -> Int {
  orderings(wins_in(record), losses_in(record)).size
}

pub spec fn reorderings_as_bad(record: [Outcome]) -> Int {
  reaching(wins_in(record), losses_in(record), longest_losses(record))
}

// The chance that a reordering has a losing streak at least as long as the player's.
pub fn Trial.chance(self) -> Chance {
  claim result.count.value() == reorderings_as_bad(@lineup.record)
  claim result.total.value() == reorderings(@lineup.record)
  claim never panics

  proof streak_is_possible(@odds, @lineup.record)
  @odds.at_least(@lineup.own_streak())
}

// The verdict on the player's streak.
pub fn Trial.verdict(self, threshold: Threshold) -> Verdict {
  claim (result == :unusual)
    == (reorderings_as_bad(@lineup.record) * threshold.one_in < reorderings(@lineup.record))
  claim (result == :cant_tell) == is_beyond_telling(@lineup.record, threshold)
  claim never panics

  proof streak_is_possible(@odds, @lineup.record)
  @verdict_on(@lineup.own_streak(), threshold)
}

// The verdict on any streak, for the table of odds.
pub fn Trial.verdict_on(self, streak: Int, threshold: Threshold) -> Verdict {
  require 0 <= streak <= @odds.losses
  spec as_bad = reaching(@odds.wins, @odds.losses, streak)
  claim (result == :unusual) == (as_bad * threshold.one_in < reorderings(@lineup.record))
  claim (result == :cant_tell) == is_beyond_telling(@lineup.record, threshold)

  if @lineup.own_streak() >= 2 and @odds.shortest_unusual(threshold) is none { return :cant_tell }
  if @odds.is_unusual(streak, threshold) { :unusual } else { :ordinary }
}

// The player lost twice running, but no order of these results would be rare enough.
spec fn is_beyond_telling(record: [Outcome], threshold: Threshold) -> Bool {
  longest_losses(record) >= 2 and every streak in 0..=losses_in(record) {
    reaching(wins_in(record), losses_in(record), streak) * threshold.one_in >= reorderings(record)
  }
}
