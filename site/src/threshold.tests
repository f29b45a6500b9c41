fn hundredths_in(text: Str) -> Int? { read_threshold(text)?.hundredths }

test "every threshold is read exactly, however it's spelled" {
  for hundredths in 1..=2000 {
    threshold = Threshold { hundredths }
    short = write_threshold(threshold)
    padded = "{hundredths / 100}.{(hundredths % 100).zero_pad(2)}"
    for number in [short, padded, padded.strip_prefix("0") else "0{padded}"] {
      for text in [number, number.replace(".", ","), "{number}%", " {number} % "] {
        expect read_threshold(text) == threshold
      }
    }
  }
}

test "a pasted threshold may have a no-break space before its sign" {
  expect hundredths_in("0,25\u{a0}%") == 25
}

test "anything else is refused" {
  text = each(
    "0",
    "0.00",
    "0.005",
    "0.125",
    "20.01",
    "-1",
    "1e1",
    "1/20",
    "five",
    "9".repeat(40),
    "",
    "21",
    "5.",
    ".",
    "%",
    "%5",
    "5%%",
    "+5",
    "1.-5",
    "1.+5",
    "1 5",
    "1. 5",
    "0.250",
    "1,000",
    "1,2.5",
    "1.2,5",
    "1..5",
    "9223372036854775807",
    "92233720368547759",
    "٥",
  )
  expect read_threshold(text) is none
}
