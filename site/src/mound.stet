// Sorts the tables into columns by their longest losing streaks.
import ./lineup { Lineup }
import ./odds { Chance, Odds }

// The likely streaks share about this many columns, which is as many as a phone has room for.
const likely_columns = 8

// The streaks at either end that make up less than this are gathered into one column.
const tail_thousandths = 10

// A column holds the streaks from `shortest` to `longest`, which are usually the same.
pub data Column { shortest: Int, longest: Int, chance: Chance }

// Level 0 is the floor.
pub data Spot { column: Int, level: Int }

// `spots` has a spot for each seat.
pub data Mound { columns: List<Column>, spots: List<Spot>, own_column: Int }

pub fn Mound.new(lineup: Lineup, odds: Odds) -> Mound {
  columns = columns_for(odds, lineup.own_streak())
  var heights = List.filled(columns.size, 0)
  var spots = List<Spot>()
  for seat, streak in lineup.streaks() {
    column = columns.find_where(it => streak <= it.longest) else panic("every streak has a column")
    spots.push(Spot { column, level: heights[column] })
    if seat != lineup.own_seat { heights[column] += 1 }
  }

  // The player's table goes on top of its stack, where there's room for its card.
  own_column = spots[lineup.own_seat].column
  spots[lineup.own_seat].level = heights[own_column]
  Mound { columns, spots, own_column }
}

// A column's odds as a height in tables, so that its bar and its stack are to the same scale.
pub fn Mound.bar_height(self, column: Column) -> F64 { column.chance.share() * F64(@spots.size) }

// The height in tables of the tallest stack or bar.
pub fn Mound.height(self) -> F64 {
  var height = 1.0
  for column in @columns { height = max(height, @bar_height(column)) }
  for spot in @spots { height = max(height, F64(spot.level + 1)) }
  height
}

// The columns cover every possible streak, and one of them starts at the player's. So that one and
// those after it add up to just the odds that the verdict gives.
fn columns_for(odds: Odds, own_streak: Int) -> List<Column> {
  (first, last) = likely_streaks(odds)
  width = (last - first + 1).ceil_div(likely_columns)
  var columns = List<Column>()
  var shortest = odds.shortest_possible()
  for longest in odds.shortest_possible()..=odds.losses {
    next = longest + 1
    is_likely_edge = first < next <= last + 1 and (next - own_streak) % width == 0
    if is_likely_edge or next == own_streak or longest == odds.losses {
      columns.push(Column { shortest, longest, chance: odds.between(shortest, longest) })
      shortest = next
    }
  }

  columns
}

// The shortest and the longest streak that aren't in a tail.
fn likely_streaks(odds: Odds) -> (Int, Int) {
  var first = odds.shortest_possible()
  while odds.between(0, first).thousandths() < tail_thousandths { first += 1 }
  var last = Int(odds.losses)
  while odds.at_least(last).thousandths() < tail_thousandths { last -= 1 }
  (first, last)
}
