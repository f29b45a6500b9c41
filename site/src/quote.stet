// Points to a place in what the player typed.

pub const max_quoted = 12

// Some characters of a text, up to but not including the one at `to`.
pub data Span { from: Size, to: Size } where from <= to

// The marked characters, with a few on either side. `line` and `character` count from 1.
pub type Quote {
  pub readonly line: Int,
  pub readonly character: Int,
  pub readonly before: List<Char>,
  pub readonly marked: List<Char>,
  pub readonly after: List<Char>,
}
  claim @before.size + @marked.size + @after.size <= 12

pub fn Quote.new(chars: [Char], trouble: Span) -> Quote {
  lines = lines_in(chars)
  index = lines.find_where(line => trouble.to <= line.to) else panic("the trouble is in the text")
  line = lines[index]

  // The trouble goes in the middle, unless it's near an end of its line.
  marked_to = min(trouble.to, trouble.from + max_quoted)
  spare = max_quoted - (marked_to - trouble.from)
  from = max(Int(line.from), min(trouble.from - spare / 2, line.to - max_quoted))
  Quote {
    line: index + 1,
    character: trouble.from - line.from + 1,
    before: chars[from..trouble.from],
    marked: chars[trouble.from..marked_to],
    after: chars[marked_to..min(line.to, from + max_quoted)],
  }
}

pub fn lines_in(chars: [Char]) -> List<Span> {
  var lines = List<Span>()
  var from: Size = 0
  for at, char in chars {
    if char == '\n' or (char == '\r' and chars.get(at + 1) != '\n') {
      lines.push(Span { from, to: at })
      from = at + 1
    }
  }

  lines.push(Span { from, to: chars.size })
  lines
}

pub fn text_of(chars: [Char]) -> Text {
  claim result.char_list() == chars

  var text = ""
  for char in chars { text.push_char(char) }
  text
}
