// Points to a place in what the player typed.
import ./characters { Span, lines_in }

pub const max_quoted = 12

// The marked characters, with a few on either side. `line` and `character` count from 1.
pub type Quote {
  pub readonly line: Int,
  pub readonly character: Int,
  pub readonly before: List<Char>,
  pub readonly marked: List<Char>,
  pub readonly after: List<Char>,
}
  claim @before.size + @marked.size + @after.size <= 12

pub fn Quote.new(chars: [Char], trouble: Span) -> Quote {
  lines = lines_in(chars)
  index = lines.find_where(line => trouble.to <= line.to) else panic("the trouble is in the text")
  line = lines[index]

  // The trouble goes in the middle, unless it's near an end of its line.
  marked_to = min(trouble.to, trouble.from + max_quoted)
  spare = max_quoted - (marked_to - trouble.from)
  from = max(Int(line.from), min(trouble.from - spare / 2, line.to - max_quoted))
  Quote {
    line: index + 1,
    character: trouble.from - line.from + 1,
    before: chars[from..trouble.from],
    marked: chars[trouble.from..marked_to],
    after: chars[marked_to..min(line.to, from + max_quoted)],
  }
}
