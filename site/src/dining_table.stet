// A table, with a record laid out on it in rows that read from left to right.
import random
import ./record { DrawRule, Outcome, adds_to_streak, worst_streak }
import ./toast { Slice, slice_size }

// The part of the cloth that toast can land on.
const cloth_width = 224.0
const cloth_height = 110.0
const largest_cell = 52.0

// However long the record is, its last slice starts to fall within this time.
const longest_shower_ms = 2200

data Grid { columns: Int, rows: Int, cell: F64 }

fn Grid.new(count: Int, columns: Int) -> Grid {
  rows = count.ceil_div(columns)
  cell = min(cloth_width / F64(columns), cloth_height / F64(rows))
  Grid { columns, rows, cell: min(cell, largest_cell) }
}

// Finds the grid with the largest slices, and of those the one with the longest rows.
fn roomiest_grid(count: Int) -> Grid {
  var best = Grid(count, 1)
  for columns in 2..=count {
    grid = Grid(count, columns)
    if grid.cell >= best.cell { best = grid }
  }

  best
}

// Puts a slice in its cell, with the middle of the cloth as the origin.
fn Grid.placement(self, position: Int) -> Text {
  x = (F64(position % @columns) - F64(@columns - 1) / 2.0) * @cell
  y = (F64(position / @columns) - F64(@rows - 1) / 2.0) * @cell
  "translate({x.to_fixed(2)} {y.to_fixed(2)}) scale({(@cell / slice_size).to_fixed(3)})"
}

// `scatter` seeds the small differences in how the slices fall. It mustn't come from the seed that
// chose the player's seat, or a slice's tilt could give that away.
pub view DiningTable(served: [Outcome], rule: DrawRule, scatter: Int, shows_streak: Bool) {
  live grid = roomiest_grid(served.size)
  live streak = worst_streak(served, rule)
  live gap_ms = min(110, longest_shower_ms / max(served.size, 1))

  <svg viewBox="0 0 240 160" aria-hidden="true">
    <path class="legs" d="M20 130h15l-3 30h-9zM205 130h15l-3 30h-9z"/>
    <path class="drape" d="M0 112H240V136{"q-10 9-20 0".repeat(12)}Z"/>
    <rect class="cloth" width="240" height="122" rx="9"/>
    <g transform="translate(120 60)">
      for position, outcome in served key position {
        wobble = wobble_of(scatter, position)
        <g transform={@grid.placement(position)}>
          if shows_streak and @streak.covers(position) and adds_to_streak(outcome, rule) {
            <rect class="streak" x="-12.5" y="-11.2" width="25" height="23.6" rx="2"/>
          }
          <g
            class="falling"
            style.rotate="{wobble}deg"
            style.animation-delay="{position * @gap_ms + 12 * wobble.abs()}ms"
          >
            <Slice outcome={outcome}/>
          </g>
        </g>
      }
    </g>
  </svg>
}

fn wobble_of(scatter: Int, position: Int) -> Int {
  var rng = random.stream(scatter, position)
  rng.between(-9, 9)
}
