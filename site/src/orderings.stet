// Says what "all possible reorderings" means, by listing them. None of this is ever run: it's what
// the recurrence in counting.stet is proved against.
import ./record {
  DrawRule, Mix, Outcome, adds_to_streak, ends_streak, final_streak, longest_streak, mix_of,
}

// Every ordering ends in a win, a draw or a loss.
pub spec fn orderings(wins: Int, draws: Int, losses: Int) -> [[Outcome]] {
  decreases wins + draws + losses

  if wins < 0 or draws < 0 or losses < 0 { return [] }
  if wins == 0 and draws == 0 and losses == 0 { return [[]] }
  followed_by(orderings(wins - 1, draws, losses), :win)
    + followed_by(orderings(wins, draws - 1, losses), :draw)
    + followed_by(orderings(wins, draws, losses - 1), :loss)
}

pub spec fn orderings_of(mix: Mix) -> [[Outcome]] { orderings(mix.wins, mix.draws, mix.losses) }

spec fn followed_by(records: [[Outcome]], last: Outcome) -> [[Outcome]] {
  records.map(record => record + [last])
}

// The list has each record with these results exactly once, and has nothing else.
pub proof fn each_ordering_is_listed_once(record: [Outcome], wins: Int, draws: Int, losses: Int) {
  spec mix = mix_of(record)
  claim orderings(wins, draws, losses).count_of(record)
    == Int(mix.wins == wins and mix.draws == draws and mix.losses == losses)

  copies_after(orderings(wins - 1, draws, losses), :win, record)
  copies_after(orderings(wins, draws - 1, losses), :draw, record)
  copies_after(orderings(wins, draws, losses - 1), :loss, record)
  if not record.is_empty() {
    each_ordering_is_listed_once(record[..record.size - 1], wins - 1, draws, losses)
    each_ordering_is_listed_once(record[..record.size - 1], wins, draws - 1, losses)
    each_ordering_is_listed_once(record[..record.size - 1], wins, draws, losses - 1)
  }
}

proof fn copies_after(records: [[Outcome]], last: Outcome, record: [Outcome]) {
  claim followed_by(records, last).count_of(record)
    == if record.last() == some(last) { records.count_of(record[..record.size - 1]) } else { 0 }

  if not records.is_empty() { copies_after(records[..records.size - 1], last, record) }
}

// How many orderings have a streak of this length, or longer.
pub spec fn reaching(mix: Mix, rule: DrawRule, streak: Int) -> Int {
  orderings_of(mix).count(record => longest_streak(record, rule) >= streak)
}

// How many orderings have a longest streak from `shortest` to `longest`, inclusive.
pub spec fn within(mix: Mix, rule: DrawRule, shortest: Int, longest: Int) -> Int {
  orderings_of(mix).count(record => shortest <= longest_streak(record, rule) <= longest)
}

// How many of the records have no streak of this length.
pub spec fn luckier(records: [[Outcome]], rule: DrawRule, streak: Int) -> Int {
  records.count(record => longest_streak(record, rule) < streak)
}

// How many orderings with no draws never have `streak` losses in a row.
pub spec fn avoiding(wins: Int, losses: Int, streak: Int) -> Int {
  luckier(orderings(wins, 0, losses), :ends, streak)
}

pub proof fn within_or_beyond(mix: Mix, rule: DrawRule, shortest: Int, longest: Int) {
  require shortest <= longest
  claim reaching(mix, rule, shortest)
    == within(mix, rule, shortest, longest) + reaching(mix, rule, longest + 1)
}

pub proof fn each_avoids_or_reaches(mix: Mix, rule: DrawRule, streak: Int) {
  claim luckier(orderings_of(mix), rule, streak) + reaching(mix, rule, streak)
    == orderings_of(mix).size
}

pub proof fn some_ordering_exists(wins: Int, losses: Int) {
  require wins >= 0, losses >= 0
  claim orderings(wins, 0, losses).size >= 1

  if wins > 0 { some_ordering_exists(wins - 1, losses) }
}

// No ordering has a streak that's longer than all of its losses put together.
pub proof fn all_avoid(wins: Int, losses: Int, streak: Int) {
  require wins >= 0, losses >= 0, streak > losses
  claim avoiding(wins, losses, streak) == orderings(wins, 0, losses).size
  decreases wins + losses

  if wins == 0 {
    without_wins(losses, streak)
  } else {
    recurrence(wins, losses, streak)
    all_avoid(wins - 1, losses, streak)
    if losses > 0 { all_avoid(wins, losses - 1, streak) }
  }
}

// The wins leave one more gap than there are wins, and each gap has room for `streak - 1` losses.
pub proof fn avoidable_if_losses_fit(wins: Int, losses: Int, streak: Int) {
  require wins >= 0, losses >= 0
  claim (avoiding(wins, losses, streak) > 0) == (losses <= (wins + 1) * (streak - 1))

  if streak >= 1 { room_for_losses(wins, losses, streak, streak) }
}

// An ordering that avoids the streak is a shorter one that does, and then a win or a loss. But that
// loss mustn't be the one to complete the streak, as it is if the ordering ends in a win and then
// `streak` losses.
pub proof fn recurrence(wins: Int, losses: Int, streak: Int) {
  require wins >= 1, losses >= 0, streak >= 1
  claim avoiding(wins, losses, streak)
    == avoiding(wins - 1, losses, streak)
      + avoiding(wins, losses - 1, streak)
      - avoiding(wins - 1, losses - streak, streak)

  by_last_result(wins, 0, losses, :ends, streak, streak)
  ending_in_exactly(wins, losses - 1, streak, streak - 1)
}

// Whether a record stays under the streak until its last result, which is `last`.
pub spec fn avoids_until(last: Outcome, record: [Outcome], rule: DrawRule, streak: Int) -> Bool {
  record.last() == some(last) and longest_streak(record[..record.size - 1], rule) < streak
}

// Whether it's a record's very last result that completes the streak. That's a loss, or else a
// draw that adds to a streak.
pub spec fn is_spoiled(record: [Outcome], rule: DrawRule, streak: Int) -> Bool {
  (avoids_until(:loss, record, rule, streak)
      or (rule == :adds and avoids_until(:draw, record, rule, streak)))
    and longest_streak(record, rule) >= streak
}

// What each of the recurrence's terms counts, among the orderings of the whole record.
pub proof fn meaning_of_terms(wins: Int, draws: Int, losses: Int, rule: DrawRule, streak: Int) {
  require wins >= 0, draws >= 0, losses >= 0, wins + draws + losses >= 1, streak >= 1

  spec all = orderings(wins, draws, losses)
  spec then_win = luckier(orderings(wins - 1, draws, losses), rule, streak)
  spec then_draw = luckier(orderings(wins, draws - 1, losses), rule, streak)
  spec then_loss = luckier(orderings(wins, draws, losses - 1), rule, streak)
  claim all.count(record => avoids_until(:win, record, rule, streak)) == then_win
  claim all.count(record => avoids_until(:draw, record, rule, streak)) == then_draw
  claim all.count(record => avoids_until(:loss, record, rule, streak)) == then_loss
  claim all.count(record => is_spoiled(record, rule, streak)) + luckier(all, rule, streak)
    == then_win + then_draw + then_loss

  terms_after(orderings(wins - 1, draws, losses), :win, rule, streak)
  terms_after(orderings(wins, draws - 1, losses), :draw, rule, streak)
  terms_after(orderings(wins, draws, losses - 1), :loss, rule, streak)
}

proof fn terms_after(records: [[Outcome]], last: Outcome, rule: DrawRule, streak: Int) {
  require streak >= 1

  spec longer = followed_by(records, last)
  spec so_far = luckier(records, rule, streak)
  claim longer.count(record => avoids_until(:win, record, rule, streak))
    == if last == :win { so_far } else { 0 }
  claim longer.count(record => avoids_until(:draw, record, rule, streak))
    == if last == :draw { so_far } else { 0 }
  claim longer.count(record => avoids_until(:loss, record, rule, streak))
    == if last == :loss { so_far } else { 0 }
  claim longer.count(record => is_spoiled(record, rule, streak)) + luckier(longer, rule, streak)
    == so_far

  if not records.is_empty() { terms_after(records[..records.size - 1], last, rule, streak) }
}

// With no wins, the only ordering is one unbroken losing streak.
pub proof fn without_wins(losses: Int, streak: Int) {
  require losses >= 0
  claim orderings(0, 0, losses).size == 1
  claim orderings(0, 0, losses)[0].size == losses
    and final_streak(orderings(0, 0, losses)[0], :ends) == losses
  claim avoiding(0, losses, streak) == Int(losses < streak)

  if losses > 0 { without_wins(losses - 1, streak) }
}

// How many of the records avoid the streak, and also end in one that's shorter than `ending`.
pub spec fn ending_under(records: [[Outcome]], rule: DrawRule, streak: Int, ending: Int) -> Int {
  records.count(
    record => longest_streak(record, rule) < streak and final_streak(record, rule) < ending
  )
}

// A result makes any ending before it harmless, or makes it one longer, or is skipped.
spec fn ending_before(last: Outcome, rule: DrawRule, streak: Int, ending: Int) -> Int {
  if ends_streak(last, rule) { streak } else { ending - Int(adds_to_streak(last, rule)) }
}

proof fn one_more_result(
  records: [[Outcome]],
  last: Outcome,
  rule: DrawRule,
  streak: Int,
  ending: Int,
) {
  require 1 <= ending <= streak
  claim ending_under(followed_by(records, last), rule, streak, ending)
    == ending_under(records, rule, streak, ending_before(last, rule, streak, ending))

  if not records.is_empty() {
    one_more_result(records[..records.size - 1], last, rule, streak, ending)
  }
}

pub proof fn by_last_result(
  wins: Int,
  draws: Int,
  losses: Int,
  rule: DrawRule,
  streak: Int,
  ending: Int,
) {
  require wins >= 0, draws >= 0, losses >= 0, wins + draws + losses >= 1, 1 <= ending <= streak

  spec before_draw = ending_before(:draw, rule, streak, ending)
  claim ending_under(orderings(wins, draws, losses), rule, streak, ending)
    == ending_under(orderings(wins - 1, draws, losses), rule, streak, streak)
      + ending_under(orderings(wins, draws - 1, losses), rule, streak, before_draw)
      + ending_under(orderings(wins, draws, losses - 1), rule, streak, ending - 1)

  one_more_result(orderings(wins - 1, draws, losses), :win, rule, streak, ending)
  one_more_result(orderings(wins, draws - 1, losses), :draw, rule, streak, ending)
  one_more_result(orderings(wins, draws, losses - 1), :loss, rule, streak, ending)
}

// To end in exactly `ending` losses, an ordering has to have a win just before them.
proof fn ending_in_exactly(wins: Int, losses: Int, streak: Int, ending: Int) {
  require wins >= 1, 0 <= ending < streak
  claim ending_under(orderings(wins, 0, losses), :ends, streak, ending + 1)
    == ending_under(orderings(wins, 0, losses), :ends, streak, ending)
      + avoiding(wins - 1, losses - ending, streak)

  if losses >= 0 {
    by_last_result(wins, 0, losses, :ends, streak, ending + 1)
    if ending > 0 {
      by_last_result(wins, 0, losses, :ends, streak, ending)
      ending_in_exactly(wins, losses - 1, streak, ending - 1)
    }
  }
}

// There's room for `streak - 1` losses before each win, and for `ending - 1` after the last.
proof fn room_for_losses(wins: Int, losses: Int, streak: Int, ending: Int) {
  require wins >= 0, losses >= 0, 1 <= ending <= streak
  claim (ending_under(orderings(wins, 0, losses), :ends, streak, ending) > 0)
    == (losses < wins * (streak - 1) + ending)
  decreases wins + losses

  if wins == 0 {
    without_wins(losses, streak)
  } else {
    by_last_result(wins, 0, losses, :ends, streak, ending)
    room_for_losses(wins - 1, losses, streak, streak)
    if losses > 0 and ending > 1 { room_for_losses(wins, losses - 1, streak, ending - 1) }
  }
}
