import ./characters { text_of }
import ./quote { Quote }

// A text's results as letters, or else its fault and its quote, with the marked part in brackets.
fn reading(text: Str) -> Text {
  record = read_record(text) catch mistake {
    Quote { before, marked, after, .. } = mistake.quote
    return "{mistake.fault} {text_of(before)}[{text_of(marked)}]{text_of(after)}"
  }

  write_record(record)
}

// A text's fault and where it's reported, or else nothing.
fn first_fault(text: Str) -> Text {
  _ = read_record(text) catch mistake {
    return "{mistake.fault} at {mistake.quote.line}:{mistake.quote.character}"
  }

  ""
}

expect read_record("") == []
expect read_record("wDl") == [:win, :draw, :loss]
expect read_record("WlL w") == [:win, :loss, :loss, :win]
expect write_record(read_record("Won, lost; LOSS\nwin/W\tL | lose.")) == "WLLWWLL"

test "a draw is a letter or a word, in either case" {
  for text in ["wDl", "Victory, drew, DEFEAT", "won - tied - lost", "W Draw L", "w/TIE/l"] {
    expect reading(text) == "WDL"
  }

  // These have a D in them, but aren't draws.
  expect reading("good, bad") == "WL" and reading("defeat") == "L"
}

test "a dash separates results, and isn't a loss" {
  expect write_record(read_record("W-L–W")) == "WLW"
}

test "a line may have one dash between each two results" {
  for text in ["W-L-L", "won – lost – lost", "W—L\nL", "|W - L|\r\nL", "W-L-L."] {
    expect reading(text) == "WLL"
  }
}

test "any other dash is refused, and marked" {
  expect reading("L L - L L") == "stray_dash L L [-] L L"
  expect reading("LL-LL") == "stray_dash LL[-]LL"
  expect reading("L--L") == "stray_dash L[--]L"
  expect reading("W-L-") == "stray_dash W-L[-]"
  expect reading("L, —, L") == "stray_dash L, [—], L"
  expect reading("L\t-\tL") == "stray_dash L\t[-]\tL"
  expect reading("L\n–\nL") == "stray_dash [–]"
  expect reading("W-L-LL-W") == "missing_dash W-L-[LL]-W"
}

test "an empty cell is refused, and marked" {
  expect reading("L,L,,L,L") == "empty_cell L,L[,,]L,L"
  for cell in ["; ;", "\t\t", "//", "|\t|", "\t \t"] {
    expect reading("L{cell}L") == "empty_cell L[{cell}]L"
    expect reading("L{cell}") == "empty_cell L[{cell}]"
  }
}

test "blank lines, unlike marks, and one mark at either end of a line only separate" {
  for text in ["W, L,\n\nL, W", "|W|L|\n|L|W|", "W,\tL;/LW", "WL\n\t\t\nLW"] {
    expect reading(text) == "WLLW"
  }
}

test "good and bad are read only if every result is written that way" {
  expect reading("good, bad, BAD") == "WLL"
  expect reading("win, bad loss") == "mixed_words in, [bad] loss"
  expect reading("good, draw, bad") == "mixed_words od, [draw], ba"
  expect reading("good L") == "mixed_words good [L]"
  expect reading("Won, lost; LOSS\nwin/good\tbad | lose.") == "mixed_words win/[good]\tbad"
  expect reading("bad\nlost") == "mixed_words [lost]"
}

test "counts and stray words are refused by name" {
  quote = each("W[X]L", "L[3]", "[1]", "w[e]ll", "[🍞]", "[void]", "[K]WL")
  word = quote.replace("[", "").replace("]", "")
  expect reading("WW {word} L") == "unreadable WW {quote} L"
}

test "a record can have 200 results, and no more" {
  expect read_record("W ".repeat(200)).size == 200
  expect read_record("W".repeat(201)) fails Mistake { fault: :too_many(201), .. }
  expect read_record("W".repeat(200) + "D") fails Mistake { fault: :too_many(201), .. }
}

test "a heading above a column is refused, and marked" {
  heading = each("W/L", "Win/Loss", "W-L", "WL", "L/W", "W/D/L", "Win/Draw/Loss")
  column = "LLLLLWWLWLWWWLWWLWWW".char_list().map(letter => "{letter}").join("\n")
  for text in ["{heading}\n{column}", "\n{heading}\n{column}", "{heading}\n\n{column}"] {
    expect reading(text) == "heading [{heading.first_chars(12)}]"
    expect reading(text.replace("\n", "\r\n")).trim() == "heading [{heading.first_chars(12)}]"
  }
}

test "a heading needs two lines below it, and comes before any fault but an unreadable word" {
  expect reading("W/L\nL") == "WLL" and reading("W/L\nL\nL") == "heading [W/L]"
  expect reading("W/L" + "\nL".repeat(200)) == "heading [W/L]"
  expect reading("Good/Bad\nW\nL") == "heading [Good/Bad]"
  expect reading("Result\nL\nL") == "unreadable [Result]"
  expect reading("W/L\nL\nK") == "unreadable [K]" and reading("W/L\nL\nL\nK") == "unreadable [K]"
}

test "a text with several faults gets one refusal" {
  expect first_fault("good,,L") == "mixed_words at 1:7"
  expect first_fault("good " + "W".repeat(200)) == "mixed_words at 1:6"
  expect first_fault("W,," + "L".repeat(200)) == "too_many(201) at 1:203"
  expect first_fault("L-,,L") == "empty_cell at 1:3"
  expect first_fault("L--L\nL,,L") == "stray_dash at 1:2"
  expect first_fault("L,,L\nL--L") == "empty_cell at 1:2"
}

test "a first line that isn't like a heading is read as games" {
  for (text, record) in [
    ("won, lost\nlost", "WLL"), ("WWL\nL\nW", "WWLLW"), ("W L\nL L\nW", "WLLLW"),
    ("Win\nL\nL", "WLL"), ("W/L L L", "WLLL"), ("L,L,.,L,L", "LLLL"),
  ] {
    expect reading(text) == record
  }
}

test "a record reads back as it was written" (outcomes: List<Outcome>) {
  record = outcomes[..min(outcomes.size, max_results)]
  expect read_record(write_record(record)) == record
}

test "any kind of space separates results" {
  space = each("\u{a0}", "\u{2009}", "\u{2028}", "\u{202f}", "\u{3000}")
  expect write_record(read_record("won{space}lost{space}W")) == "WLW"
}

test "a character that can't be seen isn't a mistake" {
  unseen = each("\u{ad}", "\u{200b}", "\u{200e}", "\u{feff}")
  expect write_record(read_record("{unseen}WL{unseen} lo{unseen}st {unseen}")) == "WLL"
}

// A text is built from these, so its results are known without reading it. In a shape, R is any
// result, and what can't be seen is left out unless it's a tab or a line break.
table Piece       | typed: Str | letter: Str | shape: Str {
  w               | "W"        | "W"         | "R"
  lost            | " lost "   | "L"         | "R"
  hyphen          | "-"        | ""          | "-"
  comma           | ","        | ""          | ","
  tab             | "\t"       | ""          | "\t"
  space           | " "        | ""          | ""
  line_break      | "\n"       | ""          | "\n"
  l               | "l"        | "L"         | "R"
  win             | " Win "    | "W"         | "R"
  good            | " good "   | "W"         | "R"
  bad             | " BAD "    | "L"         | "R"
  d               | "D"        | "D"         | "R"
  drew            | " drew "   | "D"         | "R"
  defeat          | " Defeat " | "L"         | "R"
  en_dash         | "–"        | ""          | "-"
  em_dash         | "—"        | ""          | "-"
  semicolon       | ";"        | ""          | ";"
  slash           | "/"        | ""          | "/"
  bar             | "|"        | ""          | "|"
  period          | "."        | ""          | "."
  wide_space      | "\u{3000}" | ""          | ""
  invisible       | "\u{200b}" | ""          | ""
  carriage_return | "\r"       | ""          | "\n"
}

// The rules for a line, as README.md gives them.
fn is_sound_line(shape: Str) -> Bool {
  visible = shape.replace("\t", "")
  if visible.is_empty() { return true }
  if shape.contains("\t\t") or [",,", ";;", "//", "||"].any(cell => visible.contains(cell)) {
    return false
  }

  inner = shape.trim_chars(ascii_set(",;/|\t."))
  not shape.has('-') or inner == "R" + "-R".repeat(shape.count("-"))
}

// The rule for a heading, as README.md gives it. Each line is given as its results' letters.
fn has_heading(all_lines: [Text]) -> Bool {
  lines = all_lines.filter(line => not line.is_empty())
  first = lines.first() else return false
  first.size is 2 | 3
    and Set.of(first.char_list()).size == first.size
    and lines.size >= 3
    and lines[1..].all(line => line.size == 1)
}

fn expect_true_reading(pieces: [Piece]) {
  text = pieces.map(piece => piece.typed).join("")
  shapes = pieces.map(piece => piece.shape).join("")
  adjectives = pieces.count(piece => piece is :good | :bad)
  letters = pieces.map(piece => if piece.shape == "\n" { "\n" } else { piece.letter }).join("")
  is_sound = shapes.lines().all(is_sound_line)
    and (adjectives == 0 or adjectives == shapes.count("R"))
    and not has_heading(letters.lines().map(line => "{line}"))
  expected = if is_sound { pieces.map(piece => piece.letter).join("") } else { "refused" }
  found = write_record(read_record(text)) catch _ { "refused" }
  expect (text, found) == (text, expected)
}

type Pieces = List<Piece> where it.size <= 12

test "a text is read as just its results, unless it breaks a rule" (pieces: Pieces) {
  expect_true_reading(pieces)
}

test "so is every short text" {
  set_time_limit(120s)
  (kinds, length) = each((Piece.all.size, 3), (7, 5))
  for number in 0..Int(kinds).pow(length) {
    expect_true_reading(
      List.filled_by(length, at => Piece.all[number / Int(kinds).pow(at) % kinds])
    )
  }
}

// Random pieces seldom make a column, so these texts are built a line at a time.
table Spelling | win: Str | draw: Str | loss: Str | between: Str {
  run          | "W"      | "D"       | "L"       | ""
  slashes      | "w"      | "d"       | "l"       | "/"
  words        | "Win"    | "Draw"    | "Loss"    | " - "
  cells        | "won"    | "tied"    | "defeat"  | "\t"
}

table LineEnd | typed: Str {
  unix        | "\n"
  windows     | "\r\n"
  old_mac     | "\r"
  blank_line  | "\n \n"
  only_marks  | ",\n.|\u{200b}\n "
}

fn spelled(line: [Outcome], spelling: Spelling) -> Text {
  words = line.map(outcome => match outcome {
    :win => spelling.win
    :draw => spelling.draw
    :loss => spelling.loss
  })

  words.join(spelling.between)
}

fn expect_games_or_heading(lines: [List<Outcome>], spelling: Spelling, line_end: LineEnd) {
  text = lines.map(line => spelled(line, spelling)).join(line_end.typed)
  letters = lines.map(line => write_record(line))
  expected = if has_heading(letters) { "heading" } else { letters.join("") }
  expect (text, reading(text).cut(' ').0) == (text, expected[..])
}

type Line = List<Outcome> where it.size <= 4
type Column = List<Outcome> where it.size <= 30

test "whatever is above a column is read as games, unless it's like a heading" (
  top: Line,
  column: Column,
  spelling: Spelling,
  line_end: LineEnd,
) {
  lines: List<List<Outcome>> = [[], top] + column.map(outcome => [outcome])
  expect_games_or_heading(lines, spelling, line_end)
}

test "so is every short first line, above every few lines of up to two results" {
  set_time_limit(120s)
  belows: List<List<Outcome>> = [[], [:loss], [:win, :loss]]
  size = each(0..=4)
  for number in 0..3.pow(size) {
    top = List.filled_by(size, at => Outcome.all[number / 3.pow(at) % 3])
    for shape in 0..81 {
      below = List.filled_by(4, at => belows[shape / 3.pow(at) % 3])
      expect_games_or_heading([top] + below, :slashes, :unix)
    }
  }
}
