// What the page says above the room at each stage, and the buttons that lead on from there.
import browser
import ./figures { mix_text }
import ./lineup { Lineup, Seat }
import ./threshold { Threshold }
import ./trial { Trial }
import ./verdict
import ./wording { streak_words }

pub view Prompt(trial: Trial, threshold: Threshold, on.give_up, on.sweep, on.shuffle) {
  <div class="prompt">
    match trial.stage {
      :guessing => {
        <Words title="Which table is yours?">
          "One has your {mix_text(trial.odds.mix)} just as they fell, row by row. The other eleven have the same toast, shuffled. A curse ought to stand out."
        </Words>
        <div class="row"><button on.click={on.give_up()}>"I can't tell"</button></div>
      }
      :revealed(picked) => {
        <Words title={reply_to(trial.lineup, picked)}>
          "{verdict.treatment_of_draws(trial)}Each table's longest {streak_words(trial.odds.rule).name} is marked in red. {comparison(trial)}"
        </Words>
        <div class="row">
          <button on.click={on.shuffle()}>"Guess again"</button>
          <button class="primary" on.click={on.sweep()}>"Sweep into a mound"</button>
        </div>
      }
      :swept => {
        <Words title={verdict.headline(trial, threshold)}>
          "{verdict.treatment_of_draws(trial)}{verdict.reasoning(trial, threshold)}"
        </Words>
        <div class="row"><ShuffleAgain on.shuffle={on.shuffle()}/></div>
      }
    }
  </div>
}

// Taking the focus from the threshold's field can change the verdict, which moves this button. So
// it takes the focus as a press ends, when the click can no longer miss, and not as it begins.
view ShuffleAgain(on.shuffle) {
  <button
    on.mousedown={event.prevent_default()}
    on.mouseup={
      button = browser.event_of(event.handle)?.current_target?.as<HTMLElement>() else return
      button.focus(prevent_scroll: true, focus_visible: false)
    }
    on.click={on.shuffle()}
  >
    "Shuffle again"
  </button>
}

// The button that led to a stage is gone or disabled, so the new stage's words take the focus.
view Words(title: Str, children: view()) {
  <hgroup tabindex="-1" autofocus>
    <h2>{title}</h2>
    <p>children()</p>
  </hgroup>
}

fn reply_to(lineup: Lineup, picked: Seat?) -> Text {
  own_table = "table {lineup.own_seat + 1}"
  seat = picked else return "Yours was {own_table}."
  match lineup.judge(seat) {
    :right => "Well spotted. Yours is {own_table}."
    :identical_copy => "That's the exact twin of yours, {own_table}."
    :wrong => "That's a shuffle. Yours was {own_table}."
  }
}

fn comparison(trial: Trial) -> Text {
  streak = trial.own_streak()
  if streak == 0 { return "But you never lost, so there's nothing to mark." }
  match trial.lineup.copies_as_bad(trial.odds.rule) {
    0 => "Yours is {streak} long, and none of the 11 shuffles did as badly."
    count => "Yours is {streak} long, and {count} of the 11 shuffles did at least as badly."
  }
}
