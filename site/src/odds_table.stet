// The odds of the streaks on either side of the player's.
import fields
import extra/data_table
import ./figures { grouped, percent }
import ./threshold { Threshold }
import ./trial { Trial }
import ./wrappable { Wrappable }

const rows_on_each_side = 3

data Line { streak: Text, orders: Text, odds: Text, verdict: Text, is_own: Bool }
Line is fields.Fields

pub view OddsTable(trial: Trial, threshold: Threshold) {
  live columns = [
    data_table.column("streak", "Streak", sortable: false),
    data_table.column("orders", "Orders", sortable: false, numeric: true, cell_class: "wrap"),
    data_table.column("odds", "Odds", sortable: false, numeric: true),
    data_table.column("verdict", "Verdict", sortable: false),
  ]
  live lines = lines_for(trial, threshold)
  live table = data_table.table(@lines, line => line.streak, @columns)

  <data_table.Table
    table={@table}
    label="The odds of streaks near yours"
    cards={false}
    class="odds-table"
  >
    view cell(line, field) {
      <span class.own-line={line.is_own}>
        if field == "orders" {
          <Wrappable figure={line.orders}/>
        } else {
          {@table.cell_text(line, field)}
        }
      </span>
    }
  </data_table.Table>
}

fn lines_for(trial: Trial, threshold: Threshold) -> List<Line> {
  claim never panics except ["deep recursion"]

  own_streak = trial.own_streak()
  first = max(own_streak - rows_on_each_side, trial.odds.shortest_possible())
  last = min(own_streak + rows_on_each_side, trial.odds.longest_possible())
  var lines = List<Line>()
  for streak in first..=last {
    chance = trial.odds.at_least(streak)
    lines.push(Line {
      streak: "{streak} or more",
      orders: grouped(chance.count),
      odds: percent(chance, threshold),
      verdict: trial.verdict_on(streak, threshold).label,
      is_own: streak == own_streak,
    })
  }

  lines
}
