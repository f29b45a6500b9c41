// A text's results as letters, or else its fault and its quote, with the marked part in brackets.
fn reading(text: Str) -> Text {
  record = read_record(text) catch mistake {
    Quote { before, marked, after, .. } = mistake.quote
    return "{mistake.fault} {text_of(before)}[{text_of(marked)}]{text_of(after)}"
  }

  write_record(record)
}

expect read_record("") == []
expect read_record("WlL w") == [:win, :loss, :loss, :win]
expect write_record(read_record("Won, lost; LOSS\nwin/good\tbad | lose.")) == "WLLWWLL"

test "a dash separates results, and isn't a loss" {
  expect write_record(read_record("W-L–W")) == "WLW"
}

test "draws, counts and stray words are refused by name" {
  quote = each("W[D]L", "L[3]", "[1]", "w[e]ll", "[🍞]", "[draw]", "[K]WL")
  word = quote.replace("[", "").replace("]", "")
  expect reading("WW {word} L") == "unreadable WW {quote} L"
}

test "a record can have 200 results, and no more" {
  expect read_record("W ".repeat(200)).size == 200
  expect read_record("W".repeat(201)) fails Mistake { fault: :too_many(201), .. }
}

test "a record reads back as it was written" (outcomes: List<Outcome>) {
  record = outcomes[..min(outcomes.size, max_results)]
  expect read_record(write_record(record)) == record
}

test "any kind of space separates results" {
  space = each("\u{a0}", "\u{2009}", "\u{2028}", "\u{202f}", "\u{3000}")
  expect write_record(read_record("won{space}lost{space}W")) == "WLW"
}

test "a character that can't be seen isn't a mistake" {
  unseen = each("\u{ad}", "\u{200b}", "\u{200e}", "\u{feff}")
  expect write_record(read_record("{unseen}WL{unseen} lo{unseen}st {unseen}")) == "WLL"
}
