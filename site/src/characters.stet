// Stretches and lines of a text that has been split into characters, and the marks in it.

// Some characters of a text, up to but not including the one at `to`.
pub data Span { from: Size, to: Size } where from <= to

pub fn is_dash(char: Char) -> Bool { char is '-' | '–' | '—' }

pub fn is_cell_mark(char: Char) -> Bool { char is ',' | ';' | '/' | '|' | '\t' }

// From the first character in a span that matches, to the last.
pub fn stretch_of(chars: [Char], span: Span, matches: fn(Char) -> Bool) -> Span? {
  part = chars[span.from..span.to]
  (first, last) = (try part.find_where(matches), try part.find_last_where(matches))
  Span { from: span.from + first, to: span.from + last + 1 }
}

pub fn lines_in(chars: [Char]) -> List<Span> {
  var lines = List<Span>()
  var from: Size = 0
  for at, char in chars {
    if char == '\n' or (char == '\r' and chars.get(at + 1) != '\n') {
      lines.push(Span { from, to: at })
      from = at + 1
    }
  }

  lines.push(Span { from, to: chars.size })
  lines
}

pub fn text_of(chars: [Char]) -> Text {
  claim result.char_list() == chars

  var text = ""
  for char in chars { text.push_char(char) }
  text
}
