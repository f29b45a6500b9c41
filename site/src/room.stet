// The dining room, where each of the twelve tables is a button. They stand in rows until they're
// swept into the mound, and room.css moves them there.
import ./bars { Bars }
import ./dining_table { DiningTable }
import ./lineup { Seat, table_count }
import ./mound { Mound, Spot }
import ./threshold { Threshold }
import ./trial { Trial }
import ./wording { streak_words }

pub view Room(trial: Trial, threshold: Threshold, on.pick: Seat) {
  // The mound is arranged around the player's table, so none of it may reach the page too soon.
  live mound: Mound? = if trial.stage == :swept { Mound(trial, threshold) } else { none }

  // The tables appear under the pointer, so the end of a double click mustn't count as a guess.
  var takes_guesses = false
  task open_for_guesses {
    await sleep(500ms)
    @takes_guesses = true
  }

  <div class="room">
    <div
      class="floor"
      class.swept={@mound is not none}
      style.--stacks={@mound?.columns.size}
      style.--levels={@mound?.height()}
    >
      if @mound is some(mound) {
        <Bars
          mound={mound}
          own_chance={trial.chance()}
          rule={trial.odds.rule}
          threshold={threshold}
        />
      }
      for seat in 0..table_count {
        <Place
          trial={trial}
          seat={seat}
          spot={@mound?.spots[seat]}
          on.pick={if @takes_guesses { on.pick(seat) }}
        />
      }
    </div>
  </div>
}

view Place(trial: Trial, seat: Seat, spot: Spot?, on.pick) {
  live served = trial.lineup.tables[seat]
  live is_revealed = trial.stage != :guessing
  live is_own = @is_revealed and seat == trial.lineup.own_seat
  live is_picked = trial.stage == :revealed(seat)
  live name = if @is_own { "Yours" } else if @is_picked { "Your pick" } else { "Table {seat + 1}" }
  live unit = streak_words(trial.odds.rule).card_unit
  live title = if @is_revealed {
    "{@name} · {trial.lineup.streaks(trial.odds.rule)[seat]} {@unit}"
  } else {
    @name
  }

  <button
    class="plain place"
    class.own={@is_own}
    class.picked={@is_picked}
    style.--seat="{seat}"
    style.--stack={spot?.column}
    style.--level={spot?.level}
    aria-label="{@title}: {@served.map(outcome => outcome.letter).join(" ")}"
    disabled={@is_revealed}
    on.click={on.pick()}
  >
    <DiningTable
      key={trial.seed}
      served={@served}
      rule={trial.odds.rule}
      scatter={seat}
      shows_streak={@is_revealed}
    />
    <span class="place-card">
      {if trial.stage == :swept { @name } else { @title }}
    </span>
  </button>
}
