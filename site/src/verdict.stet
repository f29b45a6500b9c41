// The verdict's words.
import ./figures { in_words, threshold_text }
import ./record { has_draws }
import ./threshold { Threshold }
import ./trial { Trial }
import ./wording { choice_explained, streak_words }

pub fn headline(trial: Trial, threshold: Threshold) -> Text {
  streak = trial.own_streak()
  words = streak_words(trial.odds.rule)
  run = "{words.before_length} {streak} {words.after_length}"
  match trial.verdict(threshold) {
    :unusual => "Crumbs. {run} is unusual."
    :cant_tell => "The toast can't tell."
    :ordinary if streak == 0 => "No sign of a curse. You never lost."
    :ordinary if streak == 1 => "No sign of a curse. {words.never_two}"
    :ordinary => "No sign of a curse. {run} is ordinary."
  }
}

// A sentence to go in front of others, or nothing if there are no draws.
pub fn treatment_of_draws(trial: Trial) -> Text {
  if has_draws(trial.lineup.record) { "{choice_explained(trial.odds.rule)} " } else { "" }
}

pub fn reasoning(trial: Trial, threshold: Threshold) -> Text {
  chance = trial.chance()
  evidence = if chance.total.to_int() == 1 {
    "Your results can only fall in one order, so the odds of it are 100%."
  } else {
    "Of all the orders that your results could have fallen in, {in_words(chance, threshold)} have a {streak_words(trial.odds.rule).name} at least as long."
  }

  limit = "the threshold of {threshold_text(threshold)}"
  match trial.verdict(threshold) {
    :unusual => "{evidence} That is below {limit}."
    :ordinary => "{evidence} That isn't below {limit}."
    :cant_tell =>
      "{evidence} That isn't below {limit}. No order of these results would be rare enough."
  }
}
