// A record is a list of wins, draws and losses, in the order that they happened.

pub table Outcome | letter: Str {
  win             | "W"
  draw            | "D"
  loss            | "L"
}

// What a draw does to a streak. A win always ends one, and a loss always adds to one.
pub type DrawRule = ends | skipped | adds

pub fn ends_streak(outcome: Outcome, rule: DrawRule) -> Bool {
  outcome == :win or (outcome == :draw and rule == :ends)
}

pub fn adds_to_streak(outcome: Outcome, rule: DrawRule) -> Bool {
  outcome == :loss or (outcome == :draw and rule == :adds)
}

// How many there are of each result, in whatever order.
pub data Mix { wins: Size, draws: Size, losses: Size } where wins + draws + losses <= Size.largest()

// How many of the results end a streak.
pub fn Mix.enders(self, rule: DrawRule) -> Size {
  if rule == :ends { @wins + @draws } else { @wins }
}

// How many of the results add to a streak, which is the longest that one can be.
pub fn Mix.adders(self, rule: DrawRule) -> Size {
  if rule == :adds { @losses + @draws } else { @losses }
}

pub fn mix_of(record: [Outcome]) -> Mix {
  Mix {
    wins: record.count(outcome => outcome == :win),
    draws: record.count(outcome => outcome == :draw),
    losses: record.count(outcome => outcome == :loss),
  }
}

pub fn has_draws(record: [Outcome]) -> Bool { record.has(:draw) }

// A stretch of a record, up to but not including `to`. Its length leaves out any skipped draws.
pub data Streak { from: Size, to: Size, length: Size }

pub fn Streak.covers(self, position: Int) -> Bool { @from <= position < @to }

spec fn is_unbroken(record: [Outcome], rule: DrawRule, from: Int, to: Int) -> Bool {
  0 <= from <= to <= record.size and every i in from..to { not ends_streak(record[i], rule) }
}

spec fn adders_in(results: [Outcome], rule: DrawRule) -> Int {
  results.count(outcome => adds_to_streak(outcome, rule))
}

// The length of the streak that the record ends with.
pub spec fn final_streak(record: [Outcome], rule: DrawRule) -> Int {
  claim 0 <= result <= record.size

  last = record.last() else return 0
  if ends_streak(last, rule) { return 0 }
  final_streak(record[..record.size - 1], rule) + Int(adds_to_streak(last, rule))
}

// The length of the longest streak, in the form that the proofs about counting use.
pub spec fn longest_streak(record: [Outcome], rule: DrawRule) -> Int {
  claim final_streak(record, rule) <= result <= record.size

  if record.is_empty() { return 0 }
  max(longest_streak(record[..record.size - 1], rule), final_streak(record, rule))
}

// There's a streak before each result that ends one, and one more at the end.
pub proof fn adders_fit_in_streaks(record: [Outcome], rule: DrawRule) {
  spec mix = mix_of(record)
  claim mix.adders(rule)
    <= mix.enders(rule) * longest_streak(record, rule) + final_streak(record, rule)
  claim longest_streak(record, rule) <= mix.adders(rule)

  if not record.is_empty() { adders_fit_in_streaks(record[..record.size - 1], rule) }
}

// Finds the longest streak, or the earliest of them if there's a tie.
pub fn worst_streak(record: [Outcome], rule: DrawRule) -> Streak {
  claim is_unbroken(record, rule, result.from, result.to)
  claim result.length == adders_in(record[result.from..result.to], rule)
  claim every to in 0..=record.size {
    every from in 0..=to {
      if is_unbroken(record, rule, from, to) { adders_in(record[from..to], rule) <= result.length }
    }
  }

  claim result.length == longest_streak(record, rule)

  // Nobody is blamed for a win, or for a draw that they didn't ask to have counted.
  spec stretch = record[result.from..result.to]
  claim not stretch.has(:win) and if rule == :ends { not stretch.has(:draw) }
  claim if rule != :adds { result.length == stretch.count(outcome => outcome == :loss) }

  // No streak that's as long finishes any sooner.
  claim if result.length > 0 {
    longest_streak(record[..result.to - 1], rule) < result.length
  }

  var worst = Streak { from: 0, to: 0, length: 0 }
  var run = worst
  for at, outcome in record {
    invariant run.length == final_streak(record[..at], rule)
    invariant run.from <= run.to <= at and is_unbroken(record, rule, run.from, at)
    invariant run.from == 0 or ends_streak(record[run.from - 1], rule)
    invariant run.length == adders_in(record[run.from..at], rule)

    if ends_streak(outcome, rule) {
      run = Streak { from: at + 1, to: at + 1, length: 0 }
    } else if adds_to_streak(outcome, rule) {
      run = Streak { from: run.from, to: at + 1, length: run.length + 1 }
    }

    if run.length > worst.length { worst = run }
  }

  worst
}
