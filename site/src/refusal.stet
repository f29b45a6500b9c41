// Tells the player why a text was refused, and quotes the place.
import ./characters { text_of }
import ./checks { max_results }
import ./mistake { Fault, Mistake }

pub view Refusal(mistake: Mistake) {
  quote = mistake.quote
  line = if quote.line == 1 { "" } else { "line {quote.line}, " }

  "{advice(mistake.fault)} See {line}character {quote.character}: "
  <span class="quote">
    "“"
    <samp>{shown(quote.before)} <mark>{shown(quote.marked)}</mark> {shown(quote.after)}</samp>
    "”"
  </span>
}

fn shown(chars: [Char]) -> Text { text_of(chars).replace("\t", "⇥") }

// What's wrong, and what to write instead.
fn advice(fault: Fault) -> Text {
  match fault {
    :unreadable => "Can't read the marked part. Write W for a win, D for a draw and L for a loss."
    :heading => "The first line looks like a heading. Delete it, or put its results one to a line if they're games."
    :stray_dash => "A dash is out of place. Write D for a draw, and give a line either no dashes, or just one between each two results."
    :missing_dash => "Two results have no dash between them, though others on their line do. Write D for a draw, and put one dash between each two results, or none at all."
    :empty_cell => "There's an empty cell. Put its result in it, and write D for a draw."
    :mixed_words => "The words good and bad count as results, so they can't be mixed with other ways of writing one. Write W for a win, D for a draw and L for a loss."
    :too_many(count) => "That's {count.with_commas()} results, and a table only holds {max_results}. Stop before the marked one."
  }
}
