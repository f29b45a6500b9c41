// The dining room, where each of the twelve tables is a button.
import ./dining_table { DiningTable }
import ./lineup { Seat, table_count }
import ./trial { Trial }

pub view Room(trial: Trial, on.pick: Seat) {
  // The tables appear under the pointer, so the end of a double click mustn't count as a guess.
  var takes_guesses = false
  task open_for_guesses {
    await sleep(500ms)
    @takes_guesses = true
  }

  <div class="room">
    <div class="floor">
      for seat in 0..table_count {
        <Place trial={trial} seat={seat} on.pick={if @takes_guesses { on.pick(seat) }}/>
      }
    </div>
  </div>
}

view Place(trial: Trial, seat: Seat, on.pick) {
  live served = trial.lineup.tables[seat]
  live is_revealed = trial.stage != :guessing
  live is_own = @is_revealed and seat == trial.lineup.own_seat
  live is_picked = trial.stage == :revealed(seat)
  live name = if @is_own { "Yours" } else if @is_picked { "Your pick" } else { "Table {seat + 1}" }
  live card = if @is_revealed { "{@name} · {trial.lineup.streaks()[seat]} in a row" } else { @name }

  <button
    class="plain place"
    class.own={@is_own}
    class.picked={@is_picked}
    style.--seat="{seat}"
    aria-label="{@card}: {@served.map(outcome => outcome.letter).join(" ")}"
    disabled={@is_revealed}
    on.click={on.pick()}
  >
    <DiningTable
      key={trial.seed}
      served={@served}
      scatter={trial.seed + seat}
      shows_streak={@is_revealed}
    />
    <span class="place-card">{@card}</span>
  </button>
}
