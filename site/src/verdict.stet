// The verdict's words.
import ./figures { in_words, threshold_text }
import ./record { has_draws }
import ./threshold { Threshold }
import ./trial { Trial }

pub fn headline(trial: Trial, threshold: Threshold) -> Text {
  streak = trial.own_streak()
  is_winless = trial.odds.rule == :adds
  run = if is_winless { "Going {streak} without a win" } else { "Losing {streak} in a row" }
  match trial.verdict(threshold) {
    :unusual => "Crumbs. {run} is unusual."
    :cant_tell => "The toast can't tell."
    :ordinary if streak == 0 => "No sign of a curse. You never lost."
    :ordinary if streak == 1 and is_winless =>
      "No sign of a curse. You never went two without a win."
    :ordinary if streak == 1 => "No sign of a curse. You never lost twice running."
    :ordinary => "No sign of a curse. {run} is ordinary."
  }
}

// A sentence to go in front of others, or nothing if there are no draws.
pub fn treatment_of_draws(trial: Trial) -> Text {
  if not has_draws(trial.lineup.record) { return "" }
  match trial.odds.rule {
    :ends => "A draw ends a streak, so only losses in a row count. "
    :skipped => "A draw is skipped, so a streak runs on through it and only losses count. "
    :adds => "A draw adds to a streak, just as a loss does. "
  }
}

pub fn reasoning(trial: Trial, threshold: Threshold) -> Text {
  chance = trial.chance()
  evidence = if chance.total.to_int() == 1 {
    "Your results can only fall in one order, so the odds of it are 100%."
  } else {
    "Of all the orders that your results could have fallen in, {in_words(chance, threshold)} have a {trial.odds.rule.streak_name} at least as long."
  }

  limit = "the threshold of {threshold_text(threshold)}"
  match trial.verdict(threshold) {
    :unusual => "{evidence} That is below {limit}."
    :ordinary => "{evidence} That isn't below {limit}."
    :cant_tell =>
      "{evidence} That isn't below {limit}. No order of these results would be rare enough."
  }
}
