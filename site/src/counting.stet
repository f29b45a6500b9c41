// Counts orderings exactly, in whole numbers of any size, without listing them.
//
// To a streak, a result is an ender, an adder or nothing at all, and a draw may be any of them. So
// the recurrence counts patterns of just enders and adders, and each pattern stands for all the
// ways of placing the draws in it. The claims treat a pattern as a record of wins and losses.
import big { Integer }
import ./orderings {
  all_avoid, avoiding, avoids_until, is_spoiled, luckier, meaning_of_terms, orderings, orderings_of,
  recurrence, some_ordering_exists, without_wins,
}
import ./placings { luckier_by_pattern, placings, spoiled_by_pattern }
import ./record { DrawRule, Mix }

// Counts the orderings of these results that never have a streak of this length.
fn count_luckier(wins: Int, draws: Int, losses: Int, rule: DrawRule, streak: Int) -> Integer {
  claim result.value() == luckier(orderings(wins, draws, losses), rule, streak)

  proof luckier_by_pattern(wins, draws, losses, rule, streak)
  if wins < 0 or draws < 0 or losses < 0 { return Integer.from_int(0) }
  mix = Mix { wins, draws, losses }
  count_avoiding(mix.enders(rule), mix.adders(rule), streak).mul(count_placings(mix, rule))
}

// Counts the ways of mixing the draws in with the results that a streak can't tell them from, or
// with all the others if they're skipped.
pub fn count_placings(mix: Mix, rule: DrawRule) -> Integer {
  claim result.value() == placings(mix.wins, mix.draws, mix.losses, rule) and result.value() >= 1

  others = match rule {
    :ends => mix.wins
    :skipped => mix.wins + mix.losses
    :adds => mix.losses
  }

  count_interleavings(others, mix.draws)
}

// Counts the ways of mixing two kinds of result, whatever they are.
pub fn count_interleavings(these: Size, those: Size) -> Integer {
  claim result.value() == orderings(these, 0, those).size and result.value() >= 1

  // Every pattern avoids a streak that's longer than all of its adders.
  proof all_avoid(these, those, those + 1)
  proof some_ordering_exists(these, those)
  count_avoiding(these, those, those + 1)
}

// Counts the patterns of these enders and adders that never have `streak` adders in a row.
pub fn count_avoiding(enders: Size, adders: Size, streak: Int) -> Integer {
  claim result.value() == avoiding(enders, adders, streak)

  if streak <= 0 { return Integer.from_int(0) }
  var row = first_row(adders, streak)
  for done in 0..enders {
    // The row holds the true counts for the enders that have been added so far.
    invariant row.size == adders + 1 and is_row(row, done, streak)

    row = next_row(row, done + 1, streak)
  }

  row[adders]
}

// A row is for one number of enders, and has the count for each number of adders.
spec fn is_row(row: [Integer], enders: Int, streak: Int) -> Bool {
  every adders in 0..row.size { row[adders].value() == avoiding(enders, adders, streak) }
}

fn first_row(most_adders: Size, streak: Int) -> List<Integer> {
  claim result.size == most_adders + 1 and is_row(result, 0, streak)

  var row = List<Integer>()
  for adders in 0..=most_adders {
    proof without_wins(adders, streak)
    row.push(Integer.from_int(if adders < streak { 1 } else { 0 }))
  }

  row
}

fn next_row(above: [Integer], enders: Int, streak: Int) -> List<Integer> {
  proved require enders >= 1 and streak >= 1 and is_row(above, enders - 1, streak)
  claim result.size == above.size and is_row(result, enders, streak)

  var row = List<Integer>()
  for adders, then_ender in above {
    proof recurrence(enders, adders, streak)
    var count = if adders == 0 { then_ender } else { then_ender.add(row[adders - 1]) }
    if adders >= streak { count = count.sub(above[adders - streak]) }
    row.push(count)
  }

  row
}

// The terms of the recurrence. An ordering that avoids the streak until its last result ends in a
// win, a draw or a loss, and it's spoiled if that result completes the streak.
pub data Step { then_win: Integer, then_draw: Integer, then_loss: Integer, spoiled: Integer }

pub fn Step.sum(self) -> Integer { @then_win.add(@then_draw).add(@then_loss).sub(@spoiled) }

pub fn last_step(mix: Mix, rule: DrawRule, streak: Int) -> Step {
  require 1 <= streak <= mix.adders(rule)
  spec all = orderings_of(mix)
  claim result.sum().value() == luckier(all, rule, streak)
  claim result.then_win.value() == all.count(record => avoids_until(:win, record, rule, streak))
  claim result.then_draw.value() == all.count(record => avoids_until(:draw, record, rule, streak))
  claim result.then_loss.value() == all.count(record => avoids_until(:loss, record, rule, streak))
  claim result.spoiled.value() == all.count(record => is_spoiled(record, rule, streak))

  proof meaning_of_terms(mix.wins, mix.draws, mix.losses, rule, streak)
  Mix { wins, draws, losses } = mix
  Step {
    then_win: count_luckier(wins - 1, draws, losses, rule, streak),
    then_draw: count_luckier(wins, draws - 1, losses, rule, streak),
    then_loss: count_luckier(wins, draws, losses - 1, rule, streak),
    spoiled: count_spoiled(mix, rule, streak),
  }
}

// A spoiled pattern is the streak and nothing else, or else has an ender just before the streak.
fn count_spoiled(mix: Mix, rule: DrawRule, streak: Int) -> Integer {
  require 1 <= streak <= mix.adders(rule)
  claim result.value() == orderings_of(mix).count(record => is_spoiled(record, rule, streak))

  proof spoiled_by_pattern(mix.wins, mix.draws, mix.losses, rule, streak)
  (enders, adders) = (mix.enders(rule), mix.adders(rule))
  patterns = if enders == 0 {
    Integer.from_int(Int(adders == streak))
  } else {
    count_avoiding(enders - 1, adders - streak, streak)
  }

  // A skipped draw can't complete a streak, so none can go after the last loss.
  placed = if rule == :skipped { Mix { ..mix, losses: mix.losses - 1 } } else { mix }
  patterns.mul(count_placings(placed, rule))
}
