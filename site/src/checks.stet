// The checks that a text has to pass once its results are found. Each fails with its own mistake,
// and read_record has their order.
import ./characters { Span, is_cell_mark, is_dash, lines_in, stretch_of }
import ./mistake { Mistake }
import ./notation_spec { are_letters }
import ./scanner { Written }

// Every result is drawn on twelve tables, and with more than this the toast is too small to see.
pub const max_results = 200

// One line of a text, and the results that are on it.
pub data Line { span: Span, results: [Written] }

// Blank lines only separate, even ones of tabs, so they're left out.
pub fn lines_of(chars: [Char], results: [Written]) -> List<Line> {
  claim if are_letters(chars) { result.size <= 1 }

  var lines = List<Line>()
  var next: Size = 0
  for span in lines_in(chars) {
    if chars[span.from..span.to].all(char => char.is_space()) { continue }
    first = next
    while next < results.size and results[next].span.to <= span.to { next += 1 }
    lines.push(Line { span, results: results[first..next] })
  }

  lines
}

// Above a column of single results, a line such as "W/L" is likelier to be its heading than games.
pub fn check_heading(chars: [Char], lines: [Line]) fails Mistake {
  claim if lines.size < 3 { succeeds }

  rows = lines.filter(line => not line.results.is_empty())
  if rows.size < 3 or rows[1..].any(row => row.results.size != 1) { return }

  // With no two alike, it can't have more than three results.
  outcomes = rows[0].results.map(written => written.outcome)
  if outcomes.size < 2 or Set.of(outcomes).size < outcomes.size { return }
  if stretch_of(chars, rows[0].span, char => not char.is_space()) is some(heading) {
    fail Mistake(:heading, chars, heading)
  }
}

// "bad loss" may be one result or two.
pub fn check_words(chars: [Char], results: [Written]) fails Mistake {
  if results.first_where(it => it.is_adjective != results[0].is_adjective) is some(other) {
    fail Mistake(:mixed_words, chars, other.span)
  }
}

pub fn check_count(chars: [Char], results: [Written]) fails Mistake {
  if results.get(max_results) is some(extra) {
    fail Mistake(:too_many(results.size), chars, extra.span)
  }
}

// The same mark twice, with nothing visible between, is an empty cell, which may be a draw.
pub fn check_cells(chars: [Char], line: Line) fails Mistake {
  for from in line.span.from..line.span.to {
    mark = chars[from]
    if not is_cell_mark(mark) { continue }
    rest = chars[from + 1..line.span.to]
    next = rest.find_where(char => char == mark or not char.is_space()) else continue
    if rest[next] == mark {
      fail Mistake(:empty_cell, chars, Span { from, to: from + next + 2 })
    }
  }
}

// A dash may be a draw, unless it's how this line separates all of its results.
pub fn check_dashes(chars: [Char], line: Line) fails Mistake {
  if dashes_in(chars, line.span) is none { return }

  spans = line.results.map(written => written.span)
  var joins = List<Span>(), unjoined = List<Span>()
  for next in 0..=spans.size {
    from = if next == 0 { line.span.from } else { spans[next - 1].to }
    to = if next == spans.size { line.span.to } else { spans[next].from }
    is_between_results = 0 < next < spans.size
    if dashes_in(chars, Span { from, to }) is some(dashes) {
      is_alone = chars[from..to].count(char => is_cell_mark(char) or not char.is_space()) == 1
      if not (is_between_results and is_alone) { fail Mistake(:stray_dash, chars, dashes) }
      joins.push(dashes)
    } else if is_between_results {
      unjoined.push(Span { from: spans[next - 1].from, to: spans[next].to })
    }
  }

  // Whichever way of separating results is the rarer one gets the blame.
  if unjoined.size >= joins.size { fail Mistake(:stray_dash, chars, joins[0]) }
  if unjoined.first() is some(pair) { fail Mistake(:missing_dash, chars, pair) }
}

fn dashes_in(chars: [Char], span: Span) -> Span? { stretch_of(chars, span, is_dash) }
