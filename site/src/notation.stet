// Reads and writes a record as a player would type it.
import ./checks {
  check_cells, check_count, check_dashes, check_heading, check_words, lines_of, max_results,
}
import ./mistake { Mistake }
import ./notation_spec { are_letters, result_at, results_in }
import ./record { Outcome }
import ./scanner { read_results, visible_chars }

// Takes runs of letters such as "WDLL" and words such as "won, lost". It refuses anything else,
// since skipping a dash or guessing at "L3" would silently change the streaks.
pub fn read_record(text: Str) -> List<Outcome> fails Mistake {
  claim if succeeds { result.size <= max_results }
  claim if succeeds { result == results_in(text.char_list()) }
  claim if are_letters(text.char_list()) and text.size <= max_results { succeeds }

  // A text with several faults is refused for the first that's met here.
  chars = visible_chars(text)
  results = read_results(chars)  // This fails on an unreadable word.
  lines = lines_of(chars, results)
  check_heading(chars, lines)
  check_words(chars, results)
  check_count(chars, results)
  for line in lines {
    check_cells(chars, line)
    check_dashes(chars, line)
  }

  results.map(written => written.outcome)
}

pub fn write_record(record: [Outcome]) -> Text {
  claim result.size == record.size and are_letters(result.char_list())
  claim result.char_list().flat_map(result_at) == record

  var letters = ""
  for outcome in record { letters.add(outcome.letter) }
  letters
}

// What the page writes is never refused, and reads back as itself.
pub proof fn reads_back(record: [Outcome]) {
  require record.size <= max_results

  spec text = write_record(record)
  claim not (read_record(text) fails _)
  claim if read_record(text) returns read_back { read_back == record }
}
