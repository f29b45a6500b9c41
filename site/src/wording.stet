// All the words that depend on the choice for draws.
import ./record { DrawRule }

// The choice's option, which follows "A draw…".
pub table choice_label(rule: DrawRule) -> Str {
  :ends    => "ends a streak"
  :skipped => "is skipped"
  :adds    => "adds to a streak"
}

pub table choice_explained(rule: DrawRule) -> Str {
  :ends    => "A draw ends a streak, so only losses in a row count."
  :skipped => "A draw is skipped, so a streak runs on through it and only losses count."
  :adds    => "A draw adds to a streak, just as a loss does."
}

pub table streak_words(rule: DrawRule) -> StreakWords {
  :ends or :skipped => losing
  :adds             => winless
}

// How the page speaks of one kind of streak.
pub data StreakWords {
  name: Text,
  // As in "it takes a streak of 9 or more".
  short_name: Text,
  // These go on either side of its length in a headline.
  before_length: Text,
  after_length: Text,
  // This follows its length on a table's card.
  card_unit: Text,
  // The results that can complete it, on the bill.
  last_result: Text,
  // The headline's ending, if it's only one long.
  never_two: Text,
  what_is_tested: Text,
}

const losing = StreakWords {
  name: "losing streak",
  short_name: "streak",
  before_length: "Losing",
  after_length: "in a row",
  card_unit: "in a row",
  last_result: "loss",
  never_two: "You never lost twice running.",
  what_is_tested: "This tests whether your losses bunch together, and not whether you lose too often.",
}

const winless = StreakWords {
  name: "winless streak",
  short_name: "winless streak",
  before_length: "Going",
  after_length: "without a win",
  card_unit: "winless",
  last_result: "draw or loss",
  never_two: "You never went two without a win.",
  what_is_tested: "This tests whether your games without a win bunch together, and not whether you win too seldom.",
}
