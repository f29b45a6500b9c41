// Says which results a text holds. None of this is ever run: it's what the reader and the writer
// are proved against, so it shares no code with them.
import unicode
import ./record { Outcome }

// A text's results, once what can't be seen is left out.
pub spec fn results_in(chars: [Char]) -> [Outcome] { results_of_words(visible_in(chars)) }

pub spec fn visible_in(chars: [Char]) -> [Char] {
  chars.filter(char => not unicode.is_default_ignorable(char))
}

pub spec fn results_of_words(chars: [Char]) -> [Outcome] {
  gap = chars.find_last_where(separates_words) else return meaning_of(chars)
  results_of_words(chars[..gap]) + meaning_of(chars[gap + 1..])
}

pub spec fn separates_words(char: Char) -> Bool {
  char.is_space() or char is '-' | '–' | '—' | ',' | ';' | '/' | '|' | '\t' | '.'
}

// A word is one result if it's the name of one, and otherwise each of its letters is.
pub spec fn meaning_of(word: [Char]) -> [Outcome] {
  match word.map(char => char.lower_ascii()) {
    ['w', 'i', 'n']
      | ['w', 'o', 'n']
      | ['v', 'i', 'c', 't', 'o', 'r', 'y']
      | ['g', 'o', 'o', 'd'] => [:win]
    ['d', 'r', 'a', 'w'] | ['d', 'r', 'e', 'w'] | ['t', 'i', 'e'] | ['t', 'i', 'e', 'd'] => [:draw]
    ['l', 'o', 's', 's'] | ['l', 'o', 's', 'e'] | ['l', 'o', 's', 't'] => [:loss]
    ['d', 'e', 'f', 'e', 'a', 't'] | ['b', 'a', 'd'] => [:loss]
    else => word.flat_map(result_at)
  }
}

pub spec fn result_at(char: Char) -> [Outcome] {
  match char {
    'W' | 'w' => [:win]
    'D' | 'd' => [:draw]
    'L' | 'l' => [:loss]
    else => []
  }
}

pub spec fn is_alphabetic(char: Char) -> Bool { char is 'A'..='Z' | 'a'..='z' }

pub spec fn are_letters(chars: [Char]) -> Bool {
  every char in chars { char is 'W' | 'D' | 'L' }
}
