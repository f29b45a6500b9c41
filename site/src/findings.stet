// Everything below the mound: the bill, and how to read it.
import ./bill { Bill }
import ./figures { mix_text }
import ./odds { Odds }
import ./odds_table { OddsTable }
import ./record { has_draws }
import ./threshold { Threshold }
import ./trial { Trial }
import ./wording { streak_words }

// `settings` draws the settings' controls, given whether the record has draws.
pub view Findings(trial: Trial, threshold: Threshold, settings: view(Bool)) {
  <p class="tally" role="status">
    "So far, " <strong>"{trial.tally.as_bad(trial.odds.rule)} of {trial.tally.copies}"</strong>
    " shuffles did at least as badly as you. Shuffle again, and that share may wander, but the exact odds won't."
  </p>
  <div class="findings">
    <div class="lifted"><Bill trial={trial} threshold={threshold}/></div>
    <div class="notes">
      <section>
        <h3>"What would it take?"</h3>
        settings(has_draws(trial.lineup.record))
        <p role="status">{tipping_point(trial.odds, threshold)}</p>
        <OddsTable trial={trial} threshold={threshold}/>
      </section>
      <section>
        <h3>"The small print"</h3>
        <p>
          "The shuffles are only there to look at. The odds come from counting every order exactly, by building up from shorter records one slice at a time, and the bill shows the last step. Percentages are rounded down."
        </p>
        <p>
          "{streak_words(trial.odds.rule).what_is_tested} An unusual streak needn't be a hex: tiredness and tough opponents bunch losses too. And if you typed in this stretch because it was your worst, it will look rarer than it is. If it was the worst of several nights, divide the threshold by their number."
        </p>
        if has_draws(trial.lineup.record) {
          <p>
            "Decide what a draw does before you look. Trying each choice until one says unusual makes the odds look rarer than they are."
          </p>
        }
      </section>
    </div>
  </div>
}

fn tipping_point(odds: Odds, threshold: Threshold) -> Text {
  toast = mix_text(odds.mix)
  kind = streak_words(odds.rule).short_name
  match odds.shortest_unusual(threshold) {
    some(streak) => "With {toast}, it takes a {kind} of {streak} or more."
    none => "With {toast}, no {kind} is that rare."
  }
}
