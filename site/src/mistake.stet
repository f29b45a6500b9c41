// Why a text is refused, and where. refusal.stet puts it into words.
import ./characters { Span }
import ./quote { Quote }

pub type Fault =
  | unreadable
  | heading
  | stray_dash
  | missing_dash
  | empty_cell
  | mixed_words
  | too_many(count: Int)

pub data Mistake { fault: Fault, quote: Quote }

pub fn Mistake.new(fault: Fault, chars: [Char], trouble: Span) -> Mistake {
  Mistake { fault, quote: Quote(chars, trouble) }
}
