# Reviews

## 2027-01-08, at da32529

One small bug. No wrong odds, verdict or count turned up, and no panic.

### The bug

**After typing a threshold, the first tap on "Shuffle again" can be lost.**

- Input: on a touch screen 390 pixels wide, sweep "A month of ranked" at 5%. Choose "Another…" and
  type `15`, without Enter. Scroll up, and tap the middle of "Shuffle again".
- The right answer: leaving the field makes it 15%, and the tap deals new copies, so the tally is out
  of 22. That's what happens at 1,280 pixels, or if Enter is pressed first.
- What it did: the button jumped about 26 pixels during the tap, as the verdict changed. Nothing was
  shuffled, and the tally stayed out of 11. It happens with a mouse too, and with `LL` and 78 Ws,
  going from `2.5` to `2.6`. No figure is wrong, and nothing is lost.

### For the owner to decide

README.md names each of these, so they aren't counted as bugs.

- **A draw that's left as a blank line can turn the verdict, with no warning.** Paste a column of
  L, L, a blank, L, L and six Ws, and it's "Crumbs. Losing 4 in a row is unusual.", at 3.3%. With D
  in the blank, it's ordinary, at 78.7%. The same blank between two commas is refused.
- **A column's figure can be on the wrong side of a typed threshold.** `LLLLLWWWWW` at `2.35` says
  that 2.38% "isn't below the threshold of 2.35%", while your own column, which holds just those
  orders, says 2.3%.
- **"+ Win" rewrites the text, and keeps no copy.** `won, lost` and a second line `lost` become
  `WLLW`, with nothing under "bring back". The results are right, but the words and lines are gone.
- **A friend who reloads before guessing is shown the answer.** The link's record is then in the
  field on the first screen.

### What I tried

All of it was on the built site, in Chromium.

- 78 records of 1 to 200 results, under each choice for draws, at 514 typed thresholds in all. Those
  included the hundredths on either side of the record's odds. The stamp, the bill's totals, the
  rounding, the table of odds, the mound's columns, stacks and mark, and the tally all agreed with
  a separate count in exact fractions.
- 600 deals of "A month of ranked". 12.3% of the copies were as bad, against true odds of 12.7%,
  and your table came up 43 to 57 times in each seat.
- About 30 odd records and 30 odd thresholds: headings, dashes, empty cells, invisible and
  full-width characters, signs, and a second point or %. Pastes of 100,000 characters are answered
  in under a second, and the slowest of a million took 13 seconds.
- Reloading with a typed, a refused and a half-typed threshold. Damaged links, the same link twice,
  a link opened during typing, Back and Forward, and bringing back a replaced text after a reload.
- Double clicks and double taps on the buttons that lead from one stage to the next, from 320 to
  1,920 pixels. The field, its refusal, the rack and the mound's figures at 320 pixels.
