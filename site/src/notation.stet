// Reads and writes a record as a player would type it.
import ./characters { Span, is_cell_mark, is_dash, lines_in, stretch_of }
import ./mistake { Mistake }
import ./notation_spec { are_letters, result_at, results_in }
import ./record { Outcome }
import ./scanner { Written, read_results, visible_chars }

// Every result is drawn on twelve tables, and with more than this the toast is too small to see.
pub const max_results = 200

// Takes runs of letters such as "WDLL" and words such as "won, lost". It refuses anything else,
// since skipping a dash or guessing at "L3" would silently change the streaks.
pub fn read_record(text: Str) -> List<Outcome> fails Mistake {
  claim if succeeds { result.size <= max_results }
  claim if succeeds { result == results_in(text.char_list()) }
  claim if are_letters(text.char_list()) and text.size <= max_results { succeeds }

  chars = visible_chars(text)
  results = read_results(chars)
  if heading_in(chars, results) is some(line) { fail Mistake(:heading, chars, line) }

  // "bad loss" may be one result or two.
  if results.first_where(it => it.is_adjective != results[0].is_adjective) is some(other) {
    fail Mistake(:mixed_words, chars, other.span)
  }

  if results.get(max_results) is some(extra) {
    fail Mistake(:too_many(results.size), chars, extra.span)
  }

  for line in lines_in(chars) {
    check_cells(chars, line)
    check_dashes(chars, line, results)
  }

  results.map(written => written.outcome)
}

pub fn write_record(record: [Outcome]) -> Text {
  claim result.size == record.size and are_letters(result.char_list())
  claim result.char_list().flat_map(result_at) == record

  var letters = ""
  for outcome in record { letters.add(outcome.letter) }
  letters
}

// Above a column of single results, a line such as "W/L" is likelier to be its heading than games.
fn heading_in(chars: [Char], results: [Written]) -> Span? {
  claim if are_letters(chars) { result is none }

  rows = rows_in(chars, results)
  if rows.size < 3 or rows[1..].any(row => row.outcomes.size != 1) { return none }

  // With no two alike, it can't have more than three results.
  Row { line, outcomes } = rows[0]
  if outcomes.size < 2 or Set.of(outcomes).size < outcomes.size { return none }
  stretch_of(chars, line, char => not char.is_space())
}

// A line that has results in it.
data Row { line: Span, outcomes: List<Outcome> }

fn rows_in(chars: [Char], results: [Written]) -> List<Row> {
  var rows = List<Row>()
  var next: Size = 0
  for line in lines_in(chars) {
    var outcomes = List<Outcome>()
    while next < results.size and results[next].span.to <= line.to {
      outcomes.push(results[next].outcome)
      next += 1
    }

    if not outcomes.is_empty() { rows.push(Row { line, outcomes }) }
  }

  rows
}

// The same mark twice, with nothing visible between, is an empty cell, which may be a draw.
fn check_cells(chars: [Char], line: Span) fails Mistake {
  if chars[line.from..line.to].all(char => char.is_space()) { return }

  for from in line.from..line.to {
    mark = chars[from]
    if not is_cell_mark(mark) { continue }
    rest = chars[from + 1..line.to]
    next = rest.find_where(char => char == mark or not char.is_space()) else continue
    if rest[next] == mark {
      fail Mistake(:empty_cell, chars, Span { from, to: from + next + 2 })
    }
  }
}

// A dash may be a draw, unless it's how this line separates all of its results.
fn check_dashes(chars: [Char], line: Span, results: [Written]) fails Mistake {
  if dashes_in(chars, line) is none { return }

  spans = results.map(written => written.span).filter(span => line.from <= span.from < line.to)
  var joins = List<Span>(), unjoined = List<Span>()
  for next in 0..=spans.size {
    from = if next == 0 { line.from } else { spans[next - 1].to }
    to = if next == spans.size { line.to } else { spans[next].from }
    is_between_results = 0 < next < spans.size
    if dashes_in(chars, Span { from, to }) is some(dashes) {
      is_alone = chars[from..to].count(char => is_cell_mark(char) or not char.is_space()) == 1
      if not (is_between_results and is_alone) { fail Mistake(:stray_dash, chars, dashes) }
      joins.push(dashes)
    } else if is_between_results {
      unjoined.push(Span { from: spans[next - 1].from, to: spans[next].to })
    }
  }

  // Whichever way of separating results is the rarer one gets the blame.
  if unjoined.size >= joins.size { fail Mistake(:stray_dash, chars, joins[0]) }
  if unjoined.first() is some(pair) { fail Mistake(:missing_dash, chars, pair) }
}

fn dashes_in(chars: [Char], span: Span) -> Span? { stretch_of(chars, span, is_dash) }

// What the page writes is never refused, and reads back as itself.
pub proof fn reads_back(record: [Outcome]) {
  require record.size <= max_results

  spec text = write_record(record)
  claim not (read_record(text) fails _)
  claim if read_record(text) returns read_back { read_back == record }
}
