// Sorts the tables into columns by their longest streaks.
import ./chance { Chance }
import ./lineup { Seat, table_count }
import ./odds { Odds, streak_is_possible }
import ./orderings { orderings_of, reaching, within, within_or_beyond }
import ./placings { none_reach }
import ./record { longest_streak }
import ./threshold { Threshold, is_rarer }
import ./trial { Trial, reorderings, reorderings_as_bad }

// The likely streaks share about this many columns, which is as many as a phone has room for.
const likely_columns = 8

// The streaks at either end that make up less than this are gathered into one column.
const tail_thousandths = 10

// A column holds the streaks from `shortest` to `longest`, which are usually the same.
pub data Column { shortest: Int, longest: Int, chance: Chance }

// Level 0 is the floor.
pub data Spot { column: Int, level: Int }

// `spots` has a spot for each seat. `unusual_column` is where unusual streaks begin, if any are.
pub data Mound { columns: List<Column>, spots: List<Spot>, own_column: Int, unusual_column: Int? }

// The columns run from the shortest possible streak to the longest, with no gap or overlap.
spec fn cover_each_streak_once(columns: [Column], odds: Odds) -> Bool {
  not columns.is_empty()
    and columns[0].shortest == odds.shortest_possible()
    and columns[columns.size - 1].longest == odds.longest_possible()
    and are_consecutive(columns)
}

spec fn are_consecutive(columns: [Column]) -> Bool {
  (every column in columns { column.shortest <= column.longest })
    and every at in 1..columns.size { columns[at].shortest == columns[at - 1].longest + 1 }
}

spec fn have_true_odds(columns: [Column], odds: Odds) -> Bool {
  every column in columns {
    column.chance.count.value() == within(odds.mix, odds.rule, column.shortest, column.longest)
      and column.chance.total.value() == orderings_of(odds.mix).size
  }
}

spec fn orderings_in(columns: [Column]) -> Int {
  columns.sum(column => column.chance.count.value())
}

spec fn is_in_column(streak: Int, columns: [Column], at: Int) -> Bool {
  0 <= at < columns.size and columns[at].shortest <= streak <= columns[at].longest
}

spec fn tables_in(spots: [Spot], column: Int) -> Int { spots.count(spot => spot.column == column) }

// No table hides another, and none floats, since no stack is taller than the tables in it.
spec fn are_stacked(spots: [Spot]) -> Bool {
  every seat, spot in spots {
    0 <= spot.level < tables_in(spots, spot.column)
      and every earlier in 0..seat { spots[earlier] != spot }
  }
}

pub fn Mound.new(trial: Trial, threshold: Threshold) -> Mound {
  claim cover_each_streak_once(result.columns, trial.odds)
  claim have_true_odds(result.columns, trial.odds)
  claim orderings_in(result.columns) == reorderings(trial.lineup.record)

  // The player's streak starts a column, so that one and those after it add up to the verdict's
  // odds.
  claim result.columns[result.own_column].shortest
    == longest_streak(trial.lineup.record, trial.odds.rule)
  claim orderings_in(result.columns[result.own_column..])
    == reorderings_as_bad(trial.lineup.record, trial.odds.rule)

  // Every streak from the marked column's first onward is unusual, and none before it is.
  claim every streak in 0..=trial.odds.longest_possible() {
    as_bad = reaching(trial.odds.mix, trial.odds.rule, streak)
    (result.unusual_column is some(at) and streak >= result.columns[at].shortest)
      == is_rarer(as_bad, reorderings(trial.lineup.record), threshold)
  }

  // Each table stands in its own streak's column.
  claim result.spots.size == trial.lineup.tables.size
  claim every seat, served in trial.lineup.tables {
    is_in_column(longest_streak(served, trial.odds.rule), result.columns, result.spots[seat].column)
  }

  claim are_stacked(result.spots)
  claim never panics except ["deep recursion"]

  lineup = trial.lineup
  unusual_from = trial.odds.shortest_unusual(threshold)
  columns = columns_for(trial.odds, trial.own_streak(), unusual_from)
  var column_by_seat = List<Int>()
  for seat, streak in lineup.streaks(trial.odds.rule) {
    invariant column_by_seat.size == seat
    invariant every done, at in column_by_seat {
      is_in_column(longest_streak(lineup.tables[done], trial.odds.rule), columns, at)
    }

    proof streak_is_possible(trial.odds, lineup.tables[seat])
    column_by_seat.push(column_of(streak, columns))
  }

  own_column = column_by_seat[lineup.own_seat]
  unusual_column = unusual_from.map(streak => column_of(streak, columns))
  proof columns_add_up(columns, trial.odds, 0)
  proof columns_add_up(columns, trial.odds, own_column)
  Mound {
    columns,
    spots: stack(column_by_seat, columns.size, lineup.own_seat),
    own_column,
    unusual_column,
  }
}

fn column_of(streak: Int, columns: [Column]) -> Int {
  columns.find_where(column => streak <= column.longest) else panic("every streak has a column")
}

// The player's table goes on top of its stack, where there's room for its card.
fn stack(column_by_seat: [Int], column_count: Size, own_seat: Seat) -> List<Spot> {
  proved require column_by_seat.size == table_count
  proved require every column in column_by_seat { 0 <= column < column_count }
  claim result.size == table_count and are_stacked(result)
  claim every seat, spot in result { spot.column == column_by_seat[seat] }
  claim never panics

  var heights = List.filled(column_count, 0)
  var spots = List<Spot>()
  for seat, column in column_by_seat {
    invariant spots.size == seat and heights.size == column_count
    invariant every done, spot in spots { spot.column == column_by_seat[done] }

    // The heights count the copies so far, and leave out the player's table.
    invariant every at, height in heights {
      height == tables_in(spots, at) - Int(own_seat < seat and column_by_seat[own_seat] == at)
    }

    invariant every done, spot in spots {
      done == own_seat or 0 <= spot.level < heights[spot.column]
    }

    // No two copies share a spot.
    invariant every later, spot in spots {
      every earlier in 0..later {
        earlier == own_seat or later == own_seat or spots[earlier] != spot
      }
    }

    spots.push(Spot { column, level: heights[column] })
    if seat != own_seat { heights[column] += 1 }
  }

  spots[own_seat].level = heights[column_by_seat[own_seat]]
  spots
}

// A column's odds as a height in tables, so that its bar and its stack are to the same scale.
pub fn Mound.bar_height(self, column: Column) -> F64 { column.chance.share() * F64(@spots.size) }

// The height in tables of the tallest stack or bar.
pub fn Mound.height(self) -> F64 {
  var height = 1.0
  for column in @columns { height = max(height, @bar_height(column)) }
  for spot in @spots { height = max(height, F64(spot.level + 1)) }
  height
}

fn columns_for(odds: Odds, own_streak: Int, unusual_from: Int?) -> List<Column> {
  claim cover_each_streak_once(result, odds) and have_true_odds(result, odds)

  // No column mixes streaks that are as bad as the player's with ones that aren't.
  claim every column in result { column.longest < own_streak or own_streak <= column.shortest }

  // Nor does one mix unusual streaks with ordinary ones.
  claim if unusual_from is some(streak) {
    every column in result { column.longest < streak or streak <= column.shortest }
  }

  (first, last) = likely_streaks(odds)
  width = (last - first + 1).ceil_div(likely_columns)
  var columns = List<Column>()
  var shortest = odds.shortest_possible()
  for longest in odds.shortest_possible()..=odds.longest_possible() {
    next = longest + 1
    is_likely_edge = first < next <= last + 1 and (next - own_streak) % width == 0
    if is_likely_edge
        or next == own_streak
        or next == unusual_from
        or longest == odds.longest_possible() {
      columns.push(Column { shortest, longest, chance: odds.between(shortest, longest) })
      shortest = next
    }
  }

  columns
}

// The shortest and the longest streak that aren't in a tail.
fn likely_streaks(odds: Odds) -> (Int, Int) {
  claim 0 <= result.0 <= result.1 <= odds.longest_possible()
  claim never panics except ["deep recursion"]

  spec total = orderings_of(odds.mix).size
  var first = odds.shortest_possible()
  while odds.between(0, first).thousandths() < tail_thousandths {
    // Most orderings have a streak of `first` or more, so the two tails can't meet.
    invariant 0 <= first <= odds.longest_possible()
      and 2 * reaching(odds.mix, odds.rule, first) > total

    proof within_or_beyond(odds.mix, odds.rule, 0, first)
    proof none_reach(odds.mix, odds.rule)
    first += 1
  }

  var last = Int(odds.longest_possible())
  while odds.at_least(last).thousandths() < tail_thousandths {
    invariant first <= last <= odds.longest_possible()

    last -= 1
  }

  (first, last)
}

proof fn columns_add_up(columns: [Column], odds: Odds, from: Int) {
  require cover_each_streak_once(columns, odds), have_true_odds(columns, odds)
  require 0 <= from < columns.size
  claim orderings_in(columns[from..]) == reaching(odds.mix, odds.rule, columns[from].shortest)
  decreases columns.size - from

  within_or_beyond(odds.mix, odds.rule, columns[from].shortest, columns[from].longest)
  if from + 1 < columns.size {
    columns_add_up(columns, odds, from + 1)
  } else {
    none_reach(odds.mix, odds.rule)
  }
}
