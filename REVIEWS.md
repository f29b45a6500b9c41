# Reviews

## 2027-01-08, at da32529

One small bug. No wrong odds, verdict or count turned up, and no panic.

### The bug

**After typing a threshold, the first tap on "Shuffle again" can be lost.**

- Input: on a touch screen 390 pixels wide, sweep "A month of ranked" at 5%. Choose "Another…" and
  type `15`, without Enter. Scroll up, and tap the middle of "Shuffle again".
- The right answer: leaving the field makes it 15%, and the tap deals new copies, so the tally is out
  of 22. That's what happens at 1,280 pixels, or if Enter is pressed first.
- What it did: the button jumped about 26 pixels during the tap, as the verdict changed. Nothing was
  shuffled, and the tally stayed out of 11. It happens with a mouse too, and with `LL` and 78 Ws,
  going from `2.5` to `2.6`. No figure is wrong, and nothing is lost.

### For the owner to decide

README.md names each of these, so they aren't counted as bugs.

- **A draw that's left as a blank line can turn the verdict, with no warning.** Paste a column of
  L, L, a blank, L, L and six Ws, and it's "Crumbs. Losing 4 in a row is unusual.", at 3.3%. With D
  in the blank, it's ordinary, at 78.7%. The same blank between two commas is refused.
- **A column's figure can be on the wrong side of a typed threshold.** `LLLLLWWWWW` at `2.35` says
  that 2.38% "isn't below the threshold of 2.35%", while your own column, which holds just those
  orders, says 2.3%.
- **"+ Win" rewrites the text, and keeps no copy.** `won, lost` and a second line `lost` become
  `WLLW`, with nothing under "bring back". The results are right, but the words and lines are gone.
- **A friend who reloads before guessing is shown the answer.** The link's record is then in the
  field on the first screen.

### What I tried

All of it was on the built site, in Chromium.

- 78 records of 1 to 200 results, under each choice for draws, at 514 typed thresholds in all. Those
  included the hundredths on either side of the record's odds. The stamp, the bill's totals, the
  rounding, the table of odds, the mound's columns, stacks and mark, and the tally all agreed with
  a separate count in exact fractions.
- 600 deals of "A month of ranked". 12.3% of the copies were as bad, against true odds of 12.7%,
  and your table came up 43 to 57 times in each seat.
- About 30 odd records and 30 odd thresholds: headings, dashes, empty cells, invisible and
  full-width characters, signs, and a second point or %. Pastes of 100,000 characters are answered
  in under a second, and the slowest of a million took 13 seconds.
- Reloading with a typed, a refused and a half-typed threshold. Damaged links, the same link twice,
  a link opened during typing, Back and Forward, and bringing back a replaced text after a reload.
- Double clicks and double taps on the buttons that lead from one stage to the next, from 320 to
  1,920 pixels. The field, its refusal, the rack and the mound's figures at 320 pixels.

## 2027-01-08, a second look, at 3ce2833

Three bugs, of which the first gives a wrong verdict. The counting held up, and nothing panicked.
The code hasn't changed since the review above, so its lost tap is still open.

### The bugs

**1. A pasted column's heading is counted as games, and can turn the verdict.**

- Input: paste a spreadsheet's column with the heading `W/L`, and then these twenty results, one to
  a line: `LLLLLWWLWLWWWLWWLWWW`. Sweep at 5%.
- The right answer: a refusal that marks the heading, as `Result` gets, or else the verdict on the
  twenty games. That's "No sign of a curse. Losing 5 in a row is ordinary.", at 9.7%. The player
  never lost six running.
- What it did: "Crumbs. Losing 6 in a row is unusual.", at 3.6%, with no warning. It read 22 results,
  and the heading's L joined the first streak. `Win/Loss`, `W-L` and `W/D/L` are counted too.
  `W/L` could be meant as two games, but alone above a column it's a usual heading, and README.md
  doesn't name this gap.

**2. Going Back to an earlier visit wipes the tab's saved texts.**

- Input: open the page, go to another site in the same tab, and open the page again by its address.
  Type `won, lost, lost, won`, press Clear, and type `WLLLWLW`. Press Back twice, to the first visit,
  and reload.
- The right answer: `WLLLWLW` in the field, and the other text under "bring back". README.md says
  that a tab remembers its texts through a reload, and that a cleared text is kept until you ask for
  it to be forgotten. With Chromium's back/forward cache turned off, Back does show the later text.
- What it did: the field was empty, with nothing to bring back. In another run, the saved threshold
  and choice for draws went back to the first visit's too. Forward can still recover the later visit,
  but after opening a friend's link from the first one, both texts were gone for good.

**3. In high-contrast mode, the mound has no bars.**

- Input: with forced colors on, light or dark, sweep "A football season". I used Chromium's emulation.
- The right answer: bars behind the tables, since they're the picture of the true odds.
- What it did: the bars, the ground and the line where unusual begins are invisible, above a caption
  that still says "The bars count every possible order." The tables and all the figures show.

### For the owner to decide

- **A full stop that stands for a draw is skipped.** `L,L,.,L,L,W,W,W,W,W,W` is unusual, at 3.3%, and
  with D for the stop it's ordinary, at 78.7%. A dash, a `?` or nothing in that cell is refused. The
  tests treat a stop as a separator, but README.md never mentions it.
- **So is an empty cell at the end of a line,** as README.md says. `L,L,` and a second line
  `L,L,W,W,W,W,W,W` get the same 3.3%.
- **A link that's cut short opens without warning.** "A football season" with `&draws=adds` is
  unusual, at 0.3%. Without that ending it's ordinary, at 95.7%, and its first 24 letters open as a
  record of their own.
- **A damaged link forgets its choice for draws.** Put an X among that link's letters, open it, and
  put the text right. The choice is then "ends a streak", and the verdict is ordinary.

### What I tried

All of it was on the built site, in Chromium.

- Every mix of 1 to 7 results, under each choice for draws, which makes 287 deals. Each term of the
  bill's last step agreed with a listing of all the orders. The toast, the red slices, the cards,
  the tables' spoken labels and the reply to a guess were right too, including for 64 exact twins.
- Double clicks and taps on Clear, three of the examples and "bring back", from 320 to 1,920 pixels.
  "Forget these" can slide under the pointer, but no text was lost.
- Storage that's blocked or damaged, a tab saved in an older form, and no clipboard.
- Playing by keyboard, undo, typing in the middle of a text, and Enter during an input method's
  composition. Correcting a refused threshold, and pressing "Drop the toast" without Enter.
- 16 odd links, with escapes, closing punctuation, a query or a text fragment.
- Dark mode, and mounds of 1, 150 and 200 results on a phone. At 200, dropping the toast took about
  7 seconds on a processor slowed four times, and twelve more shuffles at full speed didn't slow down.
