// Reads and writes a record as a player would type it.
import unicode
import ./quote { Quote, Span, lines_in, max_quoted, text_of }
import ./record { Outcome }

// Every result is drawn on twelve tables, and with more than this the toast is too small to see.
pub const max_results = 200

pub type Fault =
  | unreadable
  | heading
  | stray_dash
  | missing_dash
  | empty_cell
  | mixed_words
  | too_many(count: Int)

pub data Mistake { fault: Fault, quote: Quote }

// One result, and where it is in the text. The adjectives are "good" and "bad".
data Written { outcome: Outcome, span: Span, is_adjective: Bool = false }

// A text's results, once what can't be seen is left out.
spec fn results_in(chars: [Char]) -> [Outcome] { results_of_words(visible_in(chars)) }

spec fn visible_in(chars: [Char]) -> [Char] {
  chars.filter(char => not unicode.is_default_ignorable(char))
}

spec fn results_of_words(chars: [Char]) -> [Outcome] {
  gap = chars.find_last_where(is_separator) else return meaning_of(chars)
  results_of_words(chars[..gap]) + meaning_of(chars[gap + 1..])
}

// A word is one result if it's the name of one, and otherwise each of its letters is.
spec fn meaning_of(word: [Char]) -> [Outcome] {
  match word.map(char => char.lower_ascii()) {
    ['w', 'i', 'n']
      | ['w', 'o', 'n']
      | ['v', 'i', 'c', 't', 'o', 'r', 'y']
      | ['g', 'o', 'o', 'd'] => [:win]
    ['d', 'r', 'a', 'w'] | ['d', 'r', 'e', 'w'] | ['t', 'i', 'e'] | ['t', 'i', 'e', 'd'] => [:draw]
    ['l', 'o', 's', 's'] | ['l', 'o', 's', 'e'] | ['l', 'o', 's', 't'] => [:loss]
    ['d', 'e', 'f', 'e', 'a', 't'] | ['b', 'a', 'd'] => [:loss]
    else => word.flat_map(result_at)
  }
}

spec fn result_at(char: Char) -> [Outcome] {
  match char {
    'W' | 'w' => [:win]
    'D' | 'd' => [:draw]
    'L' | 'l' => [:loss]
    else => []
  }
}

spec fn is_alphabetic(char: Char) -> Bool { char is 'A'..='Z' | 'a'..='z' }

spec fn are_letters(chars: [Char]) -> Bool {
  every char in chars { char is 'W' | 'D' | 'L' }
}

// Takes runs of letters such as "WDLL" and words such as "won, lost". It refuses anything else,
// since skipping a dash or guessing at "L3" would silently change the streaks.
pub fn read_record(text: Str) -> List<Outcome> fails Mistake {
  claim if succeeds { result.size <= max_results }
  claim if succeeds { result == results_in(text.char_list()) }
  claim if are_letters(text.char_list()) and text.size <= max_results { succeeds }

  chars = visible_chars(text)
  results = read_results(chars)
  if heading_in(chars, results) is some(line) { fail Mistake(:heading, chars, line) }

  // "bad loss" may be one result or two.
  if results.first_where(it => it.is_adjective != results[0].is_adjective) is some(other) {
    fail Mistake(:mixed_words, chars, other.span)
  }

  if results.get(max_results) is some(extra) {
    fail Mistake(:too_many(results.size), chars, extra.span)
  }

  for line in lines_in(chars) {
    check_cells(chars, line)
    check_dashes(chars, line, results)
  }

  results.map(written => written.outcome)
}

pub fn write_record(record: [Outcome]) -> Text {
  claim result.size == record.size and are_letters(result.char_list())
  claim result.char_list().flat_map(result_at) == record

  var letters = ""
  for outcome in record { letters.add(outcome.letter) }
  letters
}

fn Mistake.new(fault: Fault, chars: [Char], trouble: Span) -> Mistake {
  Mistake { fault, quote: Quote(chars, trouble) }
}

// Pasted text can have invisible characters, which the player couldn't find to remove.
fn visible_chars(text: Str) -> List<Char> {
  claim result == visible_in(text.char_list())
  claim result.filter(is_alphabetic) == text.char_list().filter(is_alphabetic)
  claim if are_letters(text.char_list()) { result == text.char_list() }

  var chars = List<Char>()
  for char in text.char_list() {
    if not unicode.is_default_ignorable(char) { chars.push(char) }
  }

  chars
}

fn is_dash(char: Char) -> Bool { char is '-' | '–' | '—' }

fn is_cell_mark(char: Char) -> Bool { char is ',' | ';' | '/' | '|' | '\t' }

fn is_separator(char: Char) -> Bool {
  claim if is_alphabetic(char) { not result }

  char.is_space() or is_dash(char) or is_cell_mark(char) or char == '.'
}

fn read_results(chars: [Char]) -> List<Written> fails Mistake {
  claim if succeeds {
    result.map(written => written.outcome) == results_of_words(chars)
  }

  claim if are_letters(chars) {
    succeeds and result.size == chars.size and result.all(it => not it.is_adjective)
  }

  var results = List<Written>()
  var from: Size = 0
  for to in 0..=chars.size {
    invariant from <= to and every at in from..to { not is_separator(chars[at]) }
    invariant from == 0 or from > chars.size or is_separator(chars[from - 1])
    invariant results.map(written => written.outcome)
      == if from == 0 { [] } else { results_of_words(chars[..from - 1]) }

    if to == chars.size or is_separator(chars[to]) {
      results.append(read_word(chars, Span { from, to }))
      from = to + 1
    }
  }

  results
}

fn read_word(chars: [Char], word: Span) -> List<Written> fails Mistake {
  require word.to <= chars.size
  spec letters = chars[word.from..word.to]
  claim if succeeds {
    result.map(written => written.outcome) == meaning_of(letters)
  }

  claim if are_letters(letters) {
    succeeds and result.size == letters.size and result.all(it => not it.is_adjective)
  }

  spelling = text_of(chars[word.from..word.to].map(char => char.lower_ascii()))
  if word_outcome(spelling) is some(outcome) {
    return [Written { outcome, span: word, is_adjective: spelling is "good" | "bad" }]
  }

  var results = List<Written>()
  for at in word.from..word.to {
    outcome = letter_outcome(chars[at])
      else fail Mistake(:unreadable, chars, unreadable_part(chars, word, at))
    results.push(Written { outcome, span: Span { from: at, to: at + 1 } })
  }

  results
}

fn word_outcome(word: Str) -> Outcome? {
  match word {
    "win" | "won" | "victory" | "good" => :win
    "draw" | "drew" | "tie" | "tied" => :draw
    "loss" | "lose" | "lost" | "defeat" | "bad" => :loss
    else => none
  }
}

table letter_outcome(letter: Char) -> Outcome? {
  'W' or 'w' => :win
  'D' or 'd' => :draw
  'L' or 'l' => :loss
  else       => none
}

// A word such as "void" is wrong as a whole. In a run of results, only the first strays are.
fn unreadable_part(chars: [Char], word: Span, first_stray: Size) -> Span {
  letters = chars[word.from..word.to]
  results = letters.count(letter => letter_outcome(letter) is not none)
  if letters.size <= max_quoted and 2 * results < letters.size { return word }

  var to = first_stray
  while to < word.to and letter_outcome(chars[to]) is none { to += 1 }
  Span { from: first_stray, to }
}

// Above a column of single results, a line such as "W/L" is likelier to be its heading than games.
fn heading_in(chars: [Char], results: [Written]) -> Span? {
  claim if are_letters(chars) { result is none }

  rows = rows_in(chars, results)
  if rows.size < 3 or rows[1..].any(row => row.outcomes.size != 1) { return none }

  // With no two alike, it can't have more than three results.
  Row { line, outcomes } = rows[0]
  if outcomes.size < 2 or Set.of(outcomes).size < outcomes.size { return none }
  stretch_of(chars, line, char => not char.is_space())
}

// A line that has results in it.
data Row { line: Span, outcomes: List<Outcome> }

fn rows_in(chars: [Char], results: [Written]) -> List<Row> {
  var rows = List<Row>()
  var next: Size = 0
  for line in lines_in(chars) {
    var outcomes = List<Outcome>()
    while next < results.size and results[next].span.to <= line.to {
      outcomes.push(results[next].outcome)
      next += 1
    }

    if not outcomes.is_empty() { rows.push(Row { line, outcomes }) }
  }

  rows
}

// The same mark twice, with nothing visible between, is an empty cell, which may be a draw.
fn check_cells(chars: [Char], line: Span) fails Mistake {
  if chars[line.from..line.to].all(char => char.is_space()) { return }

  for from in line.from..line.to {
    mark = chars[from]
    if not is_cell_mark(mark) { continue }
    rest = chars[from + 1..line.to]
    next = rest.find_where(char => char == mark or not char.is_space()) else continue
    if rest[next] == mark {
      fail Mistake(:empty_cell, chars, Span { from, to: from + next + 2 })
    }
  }
}

// A dash may be a draw, unless it's how this line separates all of its results.
fn check_dashes(chars: [Char], line: Span, results: [Written]) fails Mistake {
  if dashes_in(chars, line) is none { return }

  spans = results.map(written => written.span).filter(span => line.from <= span.from < line.to)
  var joins = List<Span>(), unjoined = List<Span>()
  for next in 0..=spans.size {
    from = if next == 0 { line.from } else { spans[next - 1].to }
    to = if next == spans.size { line.to } else { spans[next].from }
    is_between_results = 0 < next < spans.size
    if dashes_in(chars, Span { from, to }) is some(dashes) {
      is_alone = chars[from..to].count(char => is_cell_mark(char) or not char.is_space()) == 1
      if not (is_between_results and is_alone) { fail Mistake(:stray_dash, chars, dashes) }
      joins.push(dashes)
    } else if is_between_results {
      unjoined.push(Span { from: spans[next - 1].from, to: spans[next].to })
    }
  }

  // Whichever way of separating results is the rarer one gets the blame.
  if unjoined.size >= joins.size { fail Mistake(:stray_dash, chars, joins[0]) }
  if unjoined.first() is some(pair) { fail Mistake(:missing_dash, chars, pair) }
}

fn dashes_in(chars: [Char], span: Span) -> Span? { stretch_of(chars, span, is_dash) }

// From the first character in a span that matches, to the last.
fn stretch_of(chars: [Char], span: Span, matches: fn(Char) -> Bool) -> Span? {
  part = chars[span.from..span.to]
  (first, last) = (try part.find_where(matches), try part.find_last_where(matches))
  Span { from: span.from + first, to: span.from + last + 1 }
}

// What the page writes is never refused, and reads back as itself.
pub proof fn reads_back(record: [Outcome]) {
  require record.size <= max_results

  spec text = write_record(record)
  claim not (read_record(text) fails _)
  claim if read_record(text) returns read_back { read_back == record }
}
