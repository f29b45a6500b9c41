// Finds the results in a text, and where each is. It refuses only a word that it can't read.
import unicode
import ./characters { Span, is_cell_mark, is_dash, text_of }
import ./mistake { Mistake }
import ./notation_spec {
  are_letters, is_alphabetic, meaning_of, results_of_words, separates_words, visible_in,
}
import ./quote { max_quoted }
import ./record { Outcome }

// One result, and where it is in the text. The adjectives are "good" and "bad".
pub data Written { outcome: Outcome, span: Span, is_adjective: Bool = false }

// Pasted text can have invisible characters, which the player couldn't find to remove.
pub fn visible_chars(text: Str) -> List<Char> {
  claim result == visible_in(text.char_list())
  claim result.filter(is_alphabetic) == text.char_list().filter(is_alphabetic)
  claim if are_letters(text.char_list()) { result == text.char_list() }

  var chars = List<Char>()
  for char in text.char_list() {
    if not unicode.is_default_ignorable(char) { chars.push(char) }
  }

  chars
}

fn is_separator(char: Char) -> Bool {
  claim result == separates_words(char)
  claim if is_alphabetic(char) { not result }

  char.is_space() or is_dash(char) or is_cell_mark(char) or char == '.'
}

pub fn read_results(chars: [Char]) -> List<Written> fails Mistake {
  claim if succeeds {
    result.map(written => written.outcome) == results_of_words(chars)
  }

  claim if are_letters(chars) {
    succeeds and result.size == chars.size and result.all(it => not it.is_adjective)
  }

  var results = List<Written>()
  var from: Size = 0
  for to in 0..=chars.size {
    invariant from <= to and every at in from..to { not is_separator(chars[at]) }
    invariant from == 0 or from > chars.size or is_separator(chars[from - 1])
    invariant results.map(written => written.outcome)
      == if from == 0 { [] } else { results_of_words(chars[..from - 1]) }

    if to == chars.size or is_separator(chars[to]) {
      results.append(read_word(chars, Span { from, to }))
      from = to + 1
    }
  }

  results
}

fn read_word(chars: [Char], word: Span) -> List<Written> fails Mistake {
  require word.to <= chars.size
  spec letters = chars[word.from..word.to]
  claim if succeeds {
    result.map(written => written.outcome) == meaning_of(letters)
  }

  claim if are_letters(letters) {
    succeeds and result.size == letters.size and result.all(it => not it.is_adjective)
  }

  spelling = text_of(chars[word.from..word.to].map(char => char.lower_ascii()))
  if word_outcome(spelling) is some(outcome) {
    return [Written { outcome, span: word, is_adjective: spelling is "good" | "bad" }]
  }

  var results = List<Written>()
  for at in word.from..word.to {
    outcome = letter_outcome(chars[at])
      else fail Mistake(:unreadable, chars, unreadable_part(chars, word, at))
    results.push(Written { outcome, span: Span { from: at, to: at + 1 } })
  }

  results
}

fn word_outcome(word: Str) -> Outcome? {
  match word {
    "win" | "won" | "victory" | "good" => :win
    "draw" | "drew" | "tie" | "tied" => :draw
    "loss" | "lose" | "lost" | "defeat" | "bad" => :loss
    else => none
  }
}

table letter_outcome(letter: Char) -> Outcome? {
  'W' or 'w' => :win
  'D' or 'd' => :draw
  'L' or 'l' => :loss
  else       => none
}

// A word such as "void" is wrong as a whole. In a run of results, only the first strays are.
fn unreadable_part(chars: [Char], word: Span, first_stray: Size) -> Span {
  letters = chars[word.from..word.to]
  results = letters.count(letter => letter_outcome(letter) is not none)
  if letters.size <= max_quoted and 2 * results < letters.size { return word }

  var to = first_stray
  while to < word.to and letter_outcome(chars[to]) is none { to += 1 }
  Span { from: first_stray, to }
}
