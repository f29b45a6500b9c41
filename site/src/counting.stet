// Counts orderings exactly, in whole numbers of any size, without listing them.
//
// To a streak, a draw is either a win, a loss or nothing at all. So the recurrence counts patterns
// of just wins and losses, and each pattern stands for all the ways of placing the draws in it.
import big { Integer }
import ./orderings {
  all_avoid, avoiding, avoids_until, is_spoiled, luckier, meaning_of_terms, orderings, orderings_of,
  recurrence, some_ordering_exists, without_wins,
}
import ./placings { luckier_by_pattern, placings, spoiled_by_pattern }
import ./record { DrawRule, Mix }

// Counts the orderings of these results that never have a streak of this length.
fn count_luckier(wins: Int, draws: Int, losses: Int, rule: DrawRule, streak: Int) -> Integer {
  claim result.value() == luckier(orderings(wins, draws, losses), rule, streak)

  proof luckier_by_pattern(wins, draws, losses, rule, streak)
  if wins < 0 or draws < 0 or losses < 0 { return Integer.from_int(0) }
  mix = Mix { wins, draws, losses }
  count_avoiding(mix.enders(rule), mix.adders(rule), streak).mul(count_placings(mix, rule))
}

// Counts the ways of mixing the draws in with the results that a streak can't tell them from, or
// with all the others if they're skipped.
pub fn count_placings(mix: Mix, rule: DrawRule) -> Integer {
  claim result.value() == placings(mix.wins, mix.draws, mix.losses, rule) and result.value() >= 1

  others = match rule {
    :ends => mix.wins
    :skipped => mix.wins + mix.losses
    :adds => mix.losses
  }

  count_orderings(others, mix.draws)
}

pub fn count_orderings(wins: Size, losses: Size) -> Integer {
  claim result.value() == orderings(wins, 0, losses).size and result.value() >= 1

  proof all_avoid(wins, losses, losses + 1)
  proof some_ordering_exists(wins, losses)
  count_avoiding(wins, losses, losses + 1)
}

// Counts the orderings of these wins and losses that never have `streak` losses in a row.
pub fn count_avoiding(wins: Size, losses: Size, streak: Int) -> Integer {
  claim result.value() == avoiding(wins, losses, streak)

  if streak <= 0 { return Integer.from_int(0) }
  var row = first_row(losses, streak)
  for done in 0..wins {
    // The row holds the true counts for the wins that have been added so far.
    invariant row.size == losses + 1 and is_row(row, done, streak)

    row = next_row(row, done + 1, streak)
  }

  row[losses]
}

// A row is for one number of wins, and has the count for each number of losses.
spec fn is_row(row: [Integer], wins: Int, streak: Int) -> Bool {
  every losses in 0..row.size { row[losses].value() == avoiding(wins, losses, streak) }
}

fn first_row(most_losses: Size, streak: Int) -> List<Integer> {
  claim result.size == most_losses + 1 and is_row(result, 0, streak)

  var row = List<Integer>()
  for losses in 0..=most_losses {
    proof without_wins(losses, streak)
    row.push(Integer.from_int(if losses < streak { 1 } else { 0 }))
  }

  row
}

fn next_row(above: [Integer], wins: Int, streak: Int) -> List<Integer> {
  proved require wins >= 1 and streak >= 1 and is_row(above, wins - 1, streak)
  claim result.size == above.size and is_row(result, wins, streak)

  var row = List<Integer>()
  for losses, ending_in_win in above {
    proof recurrence(wins, losses, streak)
    var count = if losses == 0 { ending_in_win } else { ending_in_win.add(row[losses - 1]) }
    if losses >= streak { count = count.sub(above[losses - streak]) }
    row.push(count)
  }

  row
}

// The terms of the recurrence. An ordering that avoids the streak until its last result ends in a
// win, a draw or a loss, and it's spoiled if that result completes the streak.
pub data Step { then_win: Integer, then_draw: Integer, then_loss: Integer, spoiled: Integer }

pub fn Step.sum(self) -> Integer { @then_win.add(@then_draw).add(@then_loss).sub(@spoiled) }

pub fn last_step(mix: Mix, rule: DrawRule, streak: Int) -> Step {
  require 1 <= streak <= mix.adders(rule)
  spec all = orderings_of(mix)
  claim result.sum().value() == luckier(all, rule, streak)
  claim result.then_win.value() == all.count(record => avoids_until(:win, record, rule, streak))
  claim result.then_draw.value() == all.count(record => avoids_until(:draw, record, rule, streak))
  claim result.then_loss.value() == all.count(record => avoids_until(:loss, record, rule, streak))
  claim result.spoiled.value() == all.count(record => is_spoiled(record, rule, streak))

  proof meaning_of_terms(mix.wins, mix.draws, mix.losses, rule, streak)
  Mix { wins, draws, losses } = mix
  Step {
    then_win: count_luckier(wins - 1, draws, losses, rule, streak),
    then_draw: count_luckier(wins, draws - 1, losses, rule, streak),
    then_loss: count_luckier(wins, draws, losses - 1, rule, streak),
    spoiled: count_spoiled(mix, rule, streak),
  }
}

// A spoiled pattern is the streak and nothing else, or else has a win just before the streak.
fn count_spoiled(mix: Mix, rule: DrawRule, streak: Int) -> Integer {
  require 1 <= streak <= mix.adders(rule)
  claim result.value() == orderings_of(mix).count(record => is_spoiled(record, rule, streak))

  proof spoiled_by_pattern(mix.wins, mix.draws, mix.losses, rule, streak)
  (enders, adders) = (mix.enders(rule), mix.adders(rule))
  patterns = if enders == 0 {
    Integer.from_int(Int(adders == streak))
  } else {
    count_avoiding(enders - 1, adders - streak, streak)
  }

  // A skipped draw can't complete a streak, so none can go after the last loss.
  placed = if rule == :skipped { Mix { ..mix, losses: mix.losses - 1 } } else { mix }
  patterns.mul(count_placings(placed, rule))
}
