// A record is a list of wins and losses, in the order that they happened.

pub table Outcome | letter: Str {
  win             | "W"
  loss            | "L"
}

// What a draw does to a streak. A win always ends one, and a loss always adds to one.
pub table DrawRule | label: Str {
  ends             | "ends a streak"
  skipped          | "is skipped"
  adds             | "adds to a streak"
}

// How many there are of each result, in whatever order.
pub data Mix { wins: Size, draws: Size, losses: Size }

// How many of the results end a streak.
pub fn Mix.enders(self, rule: DrawRule) -> Size { if rule == :ends { @wins + @draws } else { @wins } }

// How many of the results add to a streak, which is the longest that one can be.
pub fn Mix.adders(self, rule: DrawRule) -> Size { if rule == :adds { @losses + @draws } else { @losses } }

pub fn wins_in(record: [Outcome]) -> Size { record.count(outcome => outcome == :win) }

pub fn losses_in(record: [Outcome]) -> Size { record.count(outcome => outcome == :loss) }

// A stretch of a record, which starts at the position `start`.
pub data Streak { start: Size, length: Size }

pub fn Streak.covers(self, position: Int) -> Bool { @start <= position < @start + @length }

pub spec fn is_all_losses(record: [Outcome], from: Int, to: Int) -> Bool {
  0 <= from <= to <= record.size and every i in from..to { record[i] == :loss }
}

// How many losses in a row the record ends with.
pub spec fn final_losses(record: [Outcome]) -> Int {
  claim is_all_losses(record, record.size - result, record.size)
  claim result == record.size or record[record.size - result - 1] == :win

  if record.last() == some(:loss) { final_losses(record[..record.size - 1]) + 1 } else { 0 }
}

// The length of the longest losing streak, in the form that the proofs about counting use.
pub spec fn longest_losses(record: [Outcome]) -> Int {
  claim final_losses(record) <= result <= record.size

  if record.is_empty() { return 0 }
  max(longest_losses(record[..record.size - 1]), final_losses(record))
}

// Losses only come in streaks, of which there's one before each win and one at the end.
pub proof fn losses_fit_in_streaks(record: [Outcome]) {
  claim losses_in(record) <= wins_in(record) * longest_losses(record) + final_losses(record)
  claim longest_losses(record) <= losses_in(record)

  if not record.is_empty() { losses_fit_in_streaks(record[..record.size - 1]) }
}

// Finds the longest losing streak, or the earliest of them if there's a tie.
pub fn worst_streak(record: [Outcome]) -> Streak {
  claim is_all_losses(record, result.start, result.start + result.length)
  claim every to in 0..=record.size {
    every from in 0..=to {
      if is_all_losses(record, from, to) { to - from <= result.length }
    }
  }

  claim result.length == longest_losses(record)

  var worst = Streak { start: 0, length: 0 }
  var run: Size = 0
  for at, outcome in record {
    invariant run == final_losses(record[..at])

    run = if outcome == :loss { run + 1 } else { 0 }
    if run > worst.length { worst = Streak { start: at + 1 - run, length: run } }
  }

  worst
}
