// Sorts the tables into columns by their longest losing streaks.
import ./odds { Chance, Odds, streak_is_possible }
import ./orderings {
  all_avoid, each_avoids_or_reaches, orderings, reaching, within, within_or_beyond,
}
import ./record { Outcome, longest_losses }
import ./trial { Trial, reorderings, reorderings_as_bad }

// The likely streaks share about this many columns, which is as many as a phone has room for.
const likely_columns = 8

// The streaks at either end that make up less than this are gathered into one column.
const tail_thousandths = 10

// A column holds the streaks from `shortest` to `longest`, which are usually the same.
pub data Column { shortest: Int, longest: Int, chance: Chance }

// Level 0 is the floor.
pub data Spot { column: Int, level: Int }

// `spots` has a spot for each seat.
pub data Mound { columns: List<Column>, spots: List<Spot>, own_column: Int }

// The columns run from the shortest possible streak to the longest, with no gap or overlap.
spec fn cover_each_streak_once(columns: [Column], odds: Odds) -> Bool {
  not columns.is_empty()
    and columns[0].shortest == odds.shortest_possible()
    and columns[columns.size - 1].longest == odds.losses
    and are_consecutive(columns)
}

spec fn are_consecutive(columns: [Column]) -> Bool {
  (every column in columns { column.shortest <= column.longest })
    and every at in 1..columns.size { columns[at].shortest == columns[at - 1].longest + 1 }
}

spec fn have_true_odds(columns: [Column], odds: Odds) -> Bool {
  every column in columns {
    column.chance.count.value() == within(odds.wins, odds.losses, column.shortest, column.longest)
      and column.chance.total.value() == orderings(odds.wins, odds.losses).size
  }
}

spec fn orderings_in(columns: [Column]) -> Int {
  columns.sum(column => column.chance.count.value())
}

spec fn is_in_column(served: [Outcome], columns: [Column], at: Int) -> Bool {
  0 <= at < columns.size and columns[at].shortest <= longest_losses(served) <= columns[at].longest
}

pub fn Mound.new(trial: Trial) -> Mound {
  claim cover_each_streak_once(result.columns, trial.odds)
  claim have_true_odds(result.columns, trial.odds)
  claim orderings_in(result.columns) == reorderings(trial.lineup.record)

  // The player's streak starts a column, so that one and those after it add up to the verdict's
  // odds.
  claim result.columns[result.own_column].shortest == longest_losses(trial.lineup.record)
  claim orderings_in(result.columns[result.own_column..]) == reorderings_as_bad(trial.lineup.record)

  lineup = trial.lineup
  odds = trial.odds
  proof streak_is_possible(odds, lineup.record)
  columns = columns_for(odds, lineup.own_streak())
  proof columns_are_in_order(columns)
  var heights = List.filled(columns.size, 0)
  var spots = List<Spot>()
  for seat, streak in lineup.streaks() {
    invariant spots.size == seat
    invariant every done, spot in spots { is_in_column(lineup.tables[done], columns, spot.column) }

    proof streak_is_possible(odds, lineup.tables[seat])
    column = columns.find_where(it => streak <= it.longest) else panic("every streak has a column")
    spots.push(Spot { column, level: heights[column] })
    if seat != lineup.own_seat { heights[column] += 1 }
  }

  // The player's table goes on top of its stack, where there's room for its card.
  own_column = spots[lineup.own_seat].column
  spots[lineup.own_seat].level = heights[own_column]
  proof columns_add_up(columns, odds, 0)
  proof columns_add_up(columns, odds, own_column)
  Mound { columns, spots, own_column }
}

// A column's odds as a height in tables, so that its bar and its stack are to the same scale.
pub fn Mound.bar_height(self, column: Column) -> F64 { column.chance.share() * F64(@spots.size) }

// The height in tables of the tallest stack or bar.
pub fn Mound.height(self) -> F64 {
  var height = 1.0
  for column in @columns { height = max(height, @bar_height(column)) }
  for spot in @spots { height = max(height, F64(spot.level + 1)) }
  height
}

fn columns_for(odds: Odds, own_streak: Int) -> List<Column> {
  claim cover_each_streak_once(result, odds) and have_true_odds(result, odds)

  // No column mixes streaks that are as bad as the player's with ones that aren't.
  claim every column in result { column.longest < own_streak or own_streak <= column.shortest }

  (first, last) = likely_streaks(odds)
  width = (last - first + 1).ceil_div(likely_columns)
  var columns = List<Column>()
  var shortest = odds.shortest_possible()
  for longest in odds.shortest_possible()..=odds.losses {
    next = longest + 1
    is_likely_edge = first < next <= last + 1 and (next - own_streak) % width == 0
    if is_likely_edge or next == own_streak or longest == odds.losses {
      columns.push(Column { shortest, longest, chance: odds.between(shortest, longest) })
      shortest = next
    }
  }

  columns
}

// The shortest and the longest streak that aren't in a tail.
fn likely_streaks(odds: Odds) -> (Int, Int) {
  var first = odds.shortest_possible()
  while odds.between(0, first).thousandths() < tail_thousandths { first += 1 }
  var last = Int(odds.losses)
  while odds.at_least(last).thousandths() < tail_thousandths { last -= 1 }
  (first, last)
}

proof fn columns_are_in_order(columns: [Column]) {
  require are_consecutive(columns)
  claim every later in 0..columns.size {
    every earlier in 0..later { columns[earlier].longest < columns[later].shortest }
  }

  if not columns.is_empty() { columns_are_in_order(columns[..columns.size - 1]) }
}

proof fn columns_add_up(columns: [Column], odds: Odds, from: Int) {
  require cover_each_streak_once(columns, odds), have_true_odds(columns, odds)
  require 0 <= from < columns.size
  claim orderings_in(columns[from..]) == reaching(odds.wins, odds.losses, columns[from].shortest)
  decreases columns.size - from

  within_or_beyond(odds.wins, odds.losses, columns[from].shortest, columns[from].longest)
  if from + 1 < columns.size {
    columns_add_up(columns, odds, from + 1)
  } else {
    all_avoid(odds.wins, odds.losses, odds.losses + 1)
    each_avoids_or_reaches(odds.wins, odds.losses, odds.losses + 1)
  }
}
