// The verdict's words, and the choices that decide them.
import ./figures { in_words, threshold_text }
import ./odds { Threshold }
import ./record { DrawRule }
import ./trial { Trial }

pub fn headline(trial: Trial, threshold: Threshold) -> Text {
  streak = trial.own_streak()
  match trial.verdict(threshold) {
    :unusual => "Crumbs. Losing {streak} in a row is unusual."
    :cant_tell => "The toast can't tell."
    :ordinary if streak == 0 => "No sign of a curse. You never lost."
    :ordinary if streak == 1 => "No sign of a curse. You never lost twice running."
    :ordinary => "No sign of a curse. Losing {streak} in a row is ordinary."
  }
}

pub fn reasoning(trial: Trial, threshold: Threshold) -> Text {
  chance = trial.chance()
  evidence = if chance.total.to_int() == 1 {
    "Your results can only fall in one order, so the odds of it are 100%."
  } else {
    "Of all the orders that your results could have fallen in, {in_words(chance)} have a losing streak at least as long."
  }

  limit = "the threshold of {threshold_text(threshold)}"
  match trial.verdict(threshold) {
    :unusual => "{evidence} That is below {limit}."
    :ordinary => "{evidence} That isn't below {limit}."
    :cant_tell =>
      "{evidence} That isn't below {limit}. No order of these results would be rare enough."
  }
}

pub view ThresholdChoice(threshold: Threshold, on.choose: Threshold) {
  <label class="threshold">
    "Unusual means rarer than"
    <select value={threshold} on.change={on.choose(value)}>
      for choice in Threshold.all {
        <option value={choice.name}>{threshold_text(choice)}</option>
      }
    </select>
  </label>
}

pub view DrawChoice(rule: DrawRule, on.choose: DrawRule) {
  <label class="draw-rule">
    "A draw…"
    <select value={rule} on.change={on.choose(value)}>
      for choice in DrawRule.all {
        <option value={choice.name}>{choice.label}</option>
      }
    </select>
  </label>
}
