// Reads and writes a record as a player would type it.
import unicode
import ./record { Outcome }

// Every result is drawn on twelve tables, and with more than this the toast is too small to see.
pub const max_results = 200

pub type Mistake = unknown_word(Text) | too_many(count: Int)

// Takes runs of letters such as "WLLW" and words such as "won, lost". It refuses anything else,
// since skipping a draw or guessing at "L3" would silently change the streaks.
pub fn read_record(text: Str) -> List<Outcome> fails Mistake {
  claim if succeeds { result.size <= max_results }

  var record = List<Outcome>()
  for word in unicode.words(with_spaces_for_separators(text)) {
    record.append(read_word(word.lower_ascii()) else fail Mistake.unknown_word(word))
  }

  if record.size > max_results { fail Mistake.too_many(record.size) }
  record
}

pub fn write_record(record: [Outcome]) -> Text { record.map(outcome => outcome.letter).join("") }

fn with_spaces_for_separators(text: Str) -> Text {
  var spaced = ""
  for char in text.chars {
    // Pasted text can have invisible characters, which the player couldn't find to remove.
    if unicode.is_default_ignorable(char) { continue }
    is_separator = char is ',' | ';' | '.' | '/' | '|' | '-' | '–' | '—'
    spaced.push_char(if is_separator { ' ' } else { char })
  }

  spaced
}

fn read_word(word: Str) -> List<Outcome>? {
  match word {
    "win" | "won" | "good" => [:win]
    "loss" | "lose" | "lost" | "bad" => [:loss]
    else => read_letters(word)
  }
}

fn read_letters(word: Str) -> List<Outcome>? {
  var outcomes = List<Outcome>()
  for letter in word.chars {
    match letter {
      'w' => outcomes.push(:win)
      'l' => outcomes.push(:loss)
      else => return none
    }
  }

  outcomes
}
