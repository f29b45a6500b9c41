// The true odds, drawn as bars behind the mound of tables.
import ./chance { Chance }
import ./figures { column_percent, percent }
import ./mound { Column, Mound }
import ./record { DrawRule }
import ./threshold { Threshold }
import ./wording { streak_words }

pub view Bars(mound: Mound, own_chance: Chance, rule: DrawRule, threshold: Threshold) {
  <div class="bars">
    <p class="bracket" style.--span="{mound.columns.size - mound.own_column}">
      <span>
        <strong>{percent(own_chance, threshold)}</strong> " are as bad as yours, or worse"
      </span>
    </p>
    if mound.unusual_column is some(first) {
      <p class="unusual-from" style.--span="{mound.columns.size - first}">
        <span>"Unusual from {mound.columns[first].shortest}"</span>
      </p>
    }
    <ol aria-label="The odds of each longest {streak_words(rule).name}">
      for index, column in mound.columns key index {
        label = streaks_in(column)
        <li class.as-bad={index >= mound.own_column} style.--height={mound.bar_height(column)}>
          <div class="bar"></div>
          <div class="tick">
            <b style.--characters={label.char_count()}>{label}</b> " "
            <small>{column_percent(column.chance)}</small>
          </div>
        </li>
      }
    </ol>
    <p class="axis">"Longest {streak_words(rule).name}. The bars count every possible order."</p>
  </div>
}

fn streaks_in(column: Column) -> Text {
  if column.shortest == column.longest {
    "{column.shortest}"
  } else {
    "{column.shortest}–{column.longest}"
  }
}
