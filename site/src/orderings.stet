// Says what "all possible reorderings" means, by listing them. None of this is ever run: it's what
// the recurrence in counting.stet is proved against.
import ./record { Outcome, final_losses, longest_losses, losses_in, wins_in }

// Every ordering ends in either a win or a loss.
pub spec fn orderings(wins: Int, losses: Int) -> [[Outcome]] {
  decreases wins + losses

  if wins < 0 or losses < 0 { return [] }
  if wins == 0 and losses == 0 { return [[]] }
  followed_by(orderings(wins - 1, losses), :win) + followed_by(orderings(wins, losses - 1), :loss)
}

spec fn followed_by(records: [[Outcome]], last: Outcome) -> [[Outcome]] {
  records.map(record => record + [last])
}

// The list has each record with these wins and losses exactly once, and has nothing else.
pub proof fn each_ordering_is_listed_once(record: [Outcome], wins: Int, losses: Int) {
  claim orderings(wins, losses).count_of(record)
    == Int(wins_in(record) == wins and losses_in(record) == losses)

  copies_after(orderings(wins - 1, losses), :win, record)
  copies_after(orderings(wins, losses - 1), :loss, record)
  if not record.is_empty() {
    each_ordering_is_listed_once(record[..record.size - 1], wins - 1, losses)
    each_ordering_is_listed_once(record[..record.size - 1], wins, losses - 1)
  }
}

proof fn copies_after(records: [[Outcome]], last: Outcome, record: [Outcome]) {
  claim followed_by(records, last).count_of(record)
    == if record.last() == some(last) { records.count_of(record[..record.size - 1]) } else { 0 }

  if not records.is_empty() { copies_after(records[..records.size - 1], last, record) }
}

// How many orderings never have `streak` losses in a row.
pub spec fn avoiding(wins: Int, losses: Int, streak: Int) -> Int {
  orderings(wins, losses).count(record => longest_losses(record) < streak)
}

// How many orderings have `streak` losses in a row, or more.
pub spec fn reaching(wins: Int, losses: Int, streak: Int) -> Int {
  orderings(wins, losses).count(record => longest_losses(record) >= streak)
}

// How many orderings have a longest losing streak from `shortest` to `longest`, inclusive.
pub spec fn within(wins: Int, losses: Int, shortest: Int, longest: Int) -> Int {
  orderings(wins, losses).count(record => shortest <= longest_losses(record) <= longest)
}

pub proof fn within_or_beyond(wins: Int, losses: Int, shortest: Int, longest: Int) {
  require shortest <= longest
  claim reaching(wins, losses, shortest)
    == within(wins, losses, shortest, longest) + reaching(wins, losses, longest + 1)
}

pub proof fn each_avoids_or_reaches(wins: Int, losses: Int, streak: Int) {
  claim avoiding(wins, losses, streak) + reaching(wins, losses, streak)
    == orderings(wins, losses).size
}

pub proof fn some_ordering_exists(wins: Int, losses: Int) {
  require wins >= 0, losses >= 0
  claim orderings(wins, losses).size >= 1

  if wins > 0 { some_ordering_exists(wins - 1, losses) }
}

// No ordering has a streak that's longer than all of its losses put together.
pub proof fn all_avoid(wins: Int, losses: Int, streak: Int) {
  require wins >= 0, losses >= 0, streak > losses
  claim avoiding(wins, losses, streak) == orderings(wins, losses).size
  decreases wins + losses

  if wins == 0 {
    without_wins(losses, streak)
  } else {
    recurrence(wins, losses, streak)
    all_avoid(wins - 1, losses, streak)
    if losses > 0 { all_avoid(wins, losses - 1, streak) }
  }
}

pub proof fn none_reach(wins: Int, losses: Int) {
  require wins >= 0, losses >= 0
  claim reaching(wins, losses, losses + 1) == 0

  all_avoid(wins, losses, losses + 1)
}

// The wins leave one more gap than there are wins, and each gap has room for `streak - 1` losses.
pub proof fn avoidable_if_losses_fit(wins: Int, losses: Int, streak: Int) {
  require wins >= 0, losses >= 0
  claim (avoiding(wins, losses, streak) > 0) == (losses <= (wins + 1) * (streak - 1))

  if streak >= 1 { room_for_losses(wins, losses, streak, streak) }
}

// An ordering that avoids the streak is a shorter one that does, and then a win or a loss. But that
// loss mustn't be the one to complete the streak, as it is if the ordering ends in a win and then
// `streak` losses.
pub proof fn recurrence(wins: Int, losses: Int, streak: Int) {
  require wins >= 1, losses >= 0, streak >= 1
  claim avoiding(wins, losses, streak)
    == avoiding(wins - 1, losses, streak)
      + avoiding(wins, losses - 1, streak)
      - avoiding(wins - 1, losses - streak, streak)

  by_last_outcome(wins, losses, streak, streak)
  ending_in_exactly(wins, losses - 1, streak, streak - 1)
}

// Whether a record stays under the streak until its last result, which is `last`.
pub spec fn avoids_until(last: Outcome, record: [Outcome], streak: Int) -> Bool {
  record.last() == some(last) and longest_losses(record[..record.size - 1]) < streak
}

// Whether it's a record's very last result that completes the streak.
pub spec fn is_spoiled(record: [Outcome], streak: Int) -> Bool {
  avoids_until(:loss, record, streak) and longest_losses(record) >= streak
}

// What each of the recurrence's three terms counts, among the orderings of the whole record.
pub proof fn meaning_of_terms(wins: Int, losses: Int, streak: Int) {
  require wins >= 1, losses >= 0, streak >= 1
  claim orderings(wins, losses).count(record => avoids_until(:win, record, streak))
    == avoiding(wins - 1, losses, streak)
  claim orderings(wins, losses).count(record => avoids_until(:loss, record, streak))
    == avoiding(wins, losses - 1, streak)
  claim orderings(wins, losses).count(record => is_spoiled(record, streak))
    == avoiding(wins - 1, losses - streak, streak)

  terms_after(orderings(wins - 1, losses), :win, streak)
  terms_after(orderings(wins, losses - 1), :loss, streak)
  recurrence(wins, losses, streak)
}

proof fn terms_after(records: [[Outcome]], last: Outcome, streak: Int) {
  require streak >= 1

  spec longer = followed_by(records, last)
  spec so_far = records.count(record => longest_losses(record) < streak)
  claim longer.count(record => avoids_until(:win, record, streak))
    == if last == :win { so_far } else { 0 }
  claim longer.count(record => avoids_until(:loss, record, streak))
    == if last == :loss { so_far } else { 0 }
  claim longer.count(record => is_spoiled(record, streak))
      + longer.count(record => longest_losses(record) < streak)
    == so_far

  if not records.is_empty() { terms_after(records[..records.size - 1], last, streak) }
}

// With no wins, the only ordering is one unbroken losing streak.
pub proof fn without_wins(losses: Int, streak: Int) {
  require losses >= 0
  claim orderings(0, losses).size == 1
  claim orderings(0, losses)[0].size == losses and final_losses(orderings(0, losses)[0]) == losses
  claim avoiding(0, losses, streak) == Int(losses < streak)

  if losses > 0 { without_wins(losses - 1, streak) }
}

// How many of the records avoid the streak, and also end in fewer than `ending` losses.
spec fn ending_under(records: [[Outcome]], streak: Int, ending: Int) -> Int {
  records.count(record => longest_losses(record) < streak and final_losses(record) < ending)
}

// A win makes any ending harmless, and a loss makes it one longer.
proof fn one_more_outcome(records: [[Outcome]], streak: Int, ending: Int) {
  require 1 <= ending <= streak
  claim ending_under(followed_by(records, :win), streak, ending)
    == ending_under(records, streak, streak)
  claim ending_under(followed_by(records, :loss), streak, ending)
    == ending_under(records, streak, ending - 1)

  if not records.is_empty() {
    one_more_outcome(records[..records.size - 1], streak, ending)
  }
}

proof fn by_last_outcome(wins: Int, losses: Int, streak: Int, ending: Int) {
  require wins >= 1, losses >= 0, 1 <= ending <= streak
  claim ending_under(orderings(wins, losses), streak, ending)
    == avoiding(wins - 1, losses, streak)
      + ending_under(orderings(wins, losses - 1), streak, ending - 1)

  one_more_outcome(orderings(wins - 1, losses), streak, ending)
  one_more_outcome(orderings(wins, losses - 1), streak, ending)
}

// To end in exactly `ending` losses, an ordering has to have a win just before them.
proof fn ending_in_exactly(wins: Int, losses: Int, streak: Int, ending: Int) {
  require wins >= 1, 0 <= ending < streak
  claim ending_under(orderings(wins, losses), streak, ending + 1)
    == ending_under(orderings(wins, losses), streak, ending)
      + avoiding(wins - 1, losses - ending, streak)

  if losses >= 0 {
    by_last_outcome(wins, losses, streak, ending + 1)
    if ending > 0 {
      by_last_outcome(wins, losses, streak, ending)
      ending_in_exactly(wins, losses - 1, streak, ending - 1)
    }
  }
}

// There's room for `streak - 1` losses before each win, and for `ending - 1` after the last.
proof fn room_for_losses(wins: Int, losses: Int, streak: Int, ending: Int) {
  require wins >= 0, losses >= 0, 1 <= ending <= streak
  claim (ending_under(orderings(wins, losses), streak, ending) > 0)
    == (losses < wins * (streak - 1) + ending)
  decreases wins + losses

  if wins == 0 {
    without_wins(losses, streak)
  } else {
    by_last_outcome(wins, losses, streak, ending)
    room_for_losses(wins - 1, losses, streak, streak)
    if losses > 0 and ending > 1 { room_for_losses(wins, losses - 1, streak, ending - 1) }
  }
}
