# The Unlucky Toast Test

Think you're cursed? This page shows how ordinary your worst losing streak is among all the orders
that the same results could have come in.

1. Type up to 200 wins, draws and losses, as `WDLL` or `won, drew, lost`, or borrow an example.
2. They fall as toast on one of twelve tables, and the other eleven get shuffled copies. Pick yours.
3. Sweep the tables into a mound, by longest streak. The bars behind it are the true odds, a
   mark shows where unusual begins, and the bill shows the counting.

You can change the threshold or what a draw does, shuffle again, or copy a link that lets a friend
look for your table.

It's written in Stet, whose pages are experimental, and has only been tried in Chromium. Running it
needs Node 22.15 or later.

    stet run --watch       # serves the page
    stet prove             # proves the claims
    stet test --scripts    # runs the tests and the scripts in test/, which need Chromium
    stet release           # writes site/dist, to be served at the top of a site

## A column's heading

A text is refused as having a heading when its first line has two or three results, no two alike, two
or more lines follow, and each of those has exactly one. Lines without results are ignored. So `W/L` or
`Win/Draw/Loss` above a column is refused. The refusal marks that line, and says to delete it, or to
put its results one to a line if they're games. It comes before every other refusal but that of an
unreadable word.

**Any other heading that reads as results is counted,** such as `Win` above a column, or `W/L` on the
same line as the games.

## The threshold

The threshold is 5% unless you choose 10%, 1% or 0.1%, or choose "Another…" and type your own. Its
field starts with the threshold in use.

- The field takes a percentage from 0.01 to 20, with one or two decimals after a point or a comma, or
  none. The leading zero, a closing % and spaces around the number are optional. It takes effect on
  Enter, which doesn't drop the toast, or on leaving the field. One tap or click on a button, such as
  "Shuffle again", both applies it and works the button.
- Anything else, even `5.` or `0.250`, is refused beside the field, and changes nothing. The refusal
  shows on both screens, until the field is put right, one of the four usual thresholds is picked, or
  the page is reloaded. Meanwhile the first screen won't drop the toast, but "Shuffle again" and links
  still work, at the threshold in use.
- A threshold is written without trailing zeros, as "0.25% (1 in 400)". The bracket is left out unless
  it's a whole number, as in "3%".
- Odds never read as being on the wrong side of the threshold. They get a second decimal where one
  wouldn't settle it, so at 0.25%, odds of 0.27% aren't written as 0.2%. "About 1 in" is rounded up,
  unless that would cross the threshold. The figures under the mound's columns keep one decimal, since
  no verdict is given on a column.
- A tab remembers a typed threshold through a reload, with the field showing. A link doesn't carry it.

## Draws

A draw is written D, "draw", "drew", "tie" or "tied", and lands on its edge. It's shuffled with the
rest, so an order is an arrangement of all the wins, draws and losses. A record with draws has a
choice beside each threshold control:

| A draw… | A streak counts, and marks in red | `WLLDLW` has a streak of |
|-|-|-|
| ends a streak (the default) | losses in a row | 2 |
| is skipped | losses with no win between them | 3 |
| adds to a streak | losses and draws in a row, and is called winless | 4 |

- Every streak, count and verdict on the page follows the choice. Of equally long streaks, the
  earliest is marked.
- Changing the choice leaves the toast as it fell, and recounts the tally over every copy that's been
  dealt since the toast was dropped. Changing it back restores every figure.
- A tab remembers the choice. A link to a record with draws carries it, as in `#LDLW&draws=adds`, and
  makes it the tab's choice. A link with draws and no choice sets the default.
- A link whose record is refused still makes its choice the tab's, if it ends in a known one. If it
  doesn't, the tab's choice stays.
- A record without draws has no choice, and neither it nor its link uses or changes the last one.

## Back and Forward

One tab can hold several visits to the page. If another of them has changed the tab's texts, threshold
or choice for draws, returning by Back or Forward shows the first screen, with the latest of them all.
Otherwise a visit that the browser has kept is as it was left.

Chromium can give a kept visit an old copy of the tab's storage, so each change has it discard the
tab's other visits (`visits.stet`). A duplicated tab can discard its original's too, which only loses
their tables.

**One gap is left.** If the tab also went to some other page of the same domain, just before or after
a visit, that visit can still come back with the old copy. Forward has the latest, until something is
changed in the old one. No way was found to close the gap without saving records outside the tab.

## The rules, and what's proved

These are proved of the functions behind the page, for a record of any length, under each choice for
draws. That each control calls the right function, and that the page shows and saves its answer, is
only tested. The claims in `app.stet` rely on Stet's experimental model of a page.

### Your record

- **A text that isn't refused is read as exactly the results written in it, in order.** Up to 200 of
  the letters W, D and L are never refused, so a record that the page writes reads back as itself
  (`notation.stet`). Which other texts are refused is only tested.
- **A link reads back as its record,** with its choice for draws if it has any draws (`link.stet`).
- **A link that ends in a known choice makes it the tab's, even if its record is refused,** unless the
  record is read and has no draws. Any other link leaves the tab's choice alone, unless its record is
  read and has draws, which sets the default (`link.stet`).
- **A refusal quotes twelve characters of your text at most** (`quote.stet`).
- **A text that Clear, an example or a link replaces is kept,** until you ask for it to be forgotten
  (`notepad.stet`). No copy is kept when you type or paste over it, or use the buttons that add or
  remove a result.

### The tables and the odds

- **Every shuffled copy has exactly your wins, draws and losses.** There are twelve tables, and yours
  has your record in its own order (`lineup.stet`).
- **Your worst streak is a real one, no streak is longer, and none as long comes before it.** It never
  has a win in it, and it counts a draw only if draws add to a streak (`record.stet`).
- **The odds are exact whole-number counts, and never depend on the shuffles.** They're the number of
  orders with a streak at least as long as yours, out of all the orders, just as if each order had
  been listed once and checked (`orderings.stet`, `counting.stet`, `trial.stet`). The number of orders
  is the same under every choice for draws.
- **A chance is from 0 to 100%** (`odds.stet`).
- **Each term in the bill's last step counts the orders that it describes,** and together they come
  to the number that are luckier than yours (`counting.stet`).
- **The tally counts the eleven copies of each deal,** and never your own table (`lineup.stet`,
  `trial.stet`).

### The threshold and the verdict

- **A typed threshold is read as exactly the number that's written.** It's refused if it isn't a number
  from 0.01 to 20 with up to two decimals, and only then. What the page writes in the field reads
  back as itself (`threshold.stet`). Taking off the spaces and the % first is only tested.
- **The threshold in use is the one that was picked or typed.** A refused text leaves it as it was, and
  so does choosing "Another…". Picking a usual one ends any refusal (`picker.stet`, `app.stet`). That
  the toast won't drop during a refusal is only tested.
- **The four usual thresholds are exactly 1 in 10, 20, 100 and 1,000** (`threshold.stet`). At those,
  picked or typed, odds are rounded down to one decimal, and "1 in" is rounded up (`odds.stet`).
- **A streak is called unusual when its odds are below the threshold, and only then.** Odds that
  equal it aren't below it (`odds.stet`, `trial.stet`).
- **Rounding never moves the odds that get a verdict across the threshold,** as a percentage or as
  "about 1 in" (`odds.stet`). The figures under the mound's columns aren't covered, and can cross a
  typed one. At 2.35%, a column of 2.38% says 2.3%.
- **The verdict is "The toast can't tell" when your worst streak is two or more and no streak would be
  unusual,** and only then. The stamp and every row of the table of odds say so too (`trial.stet`).
- **"It takes a streak of 9 or more" is exact.** Every streak from that length up to the longest possible
  is unusual, and no shorter one is. The page gives a length whenever there is one (`odds.stet`).

### The mound

- **The columns have the true odds.** They cover each streak once, from the shortest that's possible
  to the longest. Their counts add up to all the orders, and those from your column on add up to the
  verdict's count (`mound.stet`). The percentages on screen are each rounded down, so they can add up
  to a little less.
- **The mark "Unusual from 9" is exact too.** That streak starts a column, and the mark is there
  whenever some streak is unusual (`mound.stet`).
- **Each table stands in its own streak's column,** on the floor or on another table, and no two share
  a spot (`mound.stet`).

### What stays the same

- **Changing what a draw does leaves the toast as it fell.** The streaks, the odds and the tally follow
  the new choice, and changing it back gives the same figures as before. The choice makes no
  difference to a record without draws (`trial.stet`, `app.stet`).
- **Changing the threshold leaves the toast, the tally and the exact counts as they were** (`app.stet`).
- **Guessing and sweeping leave the twelve tables as they were,** and shuffling again keeps your record
  and its odds (`trial.stet`, `app.stet`).

### The recurrence

If `A(w, l)` counts the orders of `w` wins and `l` losses that never lose `k` in a row, the
recurrence is `A(w, l) = A(w − 1, l) + A(w, l − 1) − A(w − 1, l − k)`. With `d` draws, each of those
orders stands for all the ways of placing the draws in it (`placings.stet`):

| A draw… | Orders with no streak of `k` |
|-|-|
| ends a streak | `A(w + d, l) × C(w + d, d)` |
| is skipped | `A(w, l) × C(w + l + d, d)` |
| adds to a streak | `A(w, l + d) × C(l + d, d)` |

## What's only tested

- Which records are refused, what a refusal marks, and that reading never panics. The reader is compared
  with a plain model of the rules for headings, dashes, empty cells and mixed words.
- That the shuffles, and the choice of your table, are fair.
- That nothing but the order of its toast sets your table apart before the guess. For one record,
  `test/disguise.mjs` compares all the page's markup, styles and animations with you in each seat.
- That the toast falls onto its cloth, and that the tables travel into the mound (`test/falling.mjs`).
- That the bars, the ground and the line where unusual begins show in high-contrast mode, as Chromium
  emulates it (`test/contrast.mjs`).
- Which streaks share a column, that yours is the top table of its stack, and that the tables are
  drawn over the right columns, with up to 200 results.
- All that's drawn and written, including that the threshold and the choice on screen are the ones
  that are used. Page tests read back the toast, which slices are red, the tally, the bars,
  the mark, the verdict, the bill and the table of odds.
- That Back and Forward bring the tab's latest texts, threshold and choice, apart from the gap above
  (`test/returning.mjs`).
- That no press is lost as a typed threshold takes effect (`test/pressing.mjs`).
- Links, reloading, fitting a phone, where counts wrap, that the mound fills its room, and that the
  rack is clear of the toaster.

## What's checked as the page runs

- That a chance can be turned into a bar's height. It's proved to be at most 1, but the library's
  division into a float claims nothing, so `Chance.share` keeps its panic.
- That the bill's terms are only asked for a streak that's in range. For the verdict and the
  table of odds, that's proved.

## Choices where the brief was silent

- The verdict gives odds below 1 in 1,000,000,000 as "fewer than 1 in a billion". The bill always has
  the exact counts, and a long count wraps only after a comma.
- A win is also "win", "won", "victory" or "good", and a loss is "loss", "lose", "lost", "defeat" or
  "bad". Digits and unknown words are refused, since skipping them would change the streaks.
- A line with a dash in it (hyphen, en or em) needs exactly one between each two results, with only
  spaces beside it, and none elsewhere. So `W-L-L` is read, and `L L - L L` and `L, —, L` are refused.
- An empty cell is refused. That's the same mark twice on one line (comma, semicolon, slash, bar or
  tab), with nothing visible between.
- **Some draws can't be seen.** Blank lines, even ones of tabs, and one such mark at either end of a line
  only separate, so a draw that's left as one of those is skipped. A full stop only separates too, so a
  draw that's written as one is skipped. And `L - L` is two losses in a row.
- A text that mixes "good" or "bad" with any other way of writing a result is refused.
- A refusal says what's wrong, what to write instead, and where. It quotes up to twelve characters of
  that line, and marks the trouble. Invisible characters are ignored, and aren't counted or quoted.
  It says to write D for a draw, and never to leave one out.
- The limit of 200 results keeps the toast visible. At that size, the page pauses for a second or two
  before the toast falls, and for up to a second when the choice for draws changes.
- Picking a shuffle that happens to match your record isn't called wrong.
- Rare streaks share a column of the mound, as do widely spread ones. Yours always starts a column.
- The tallest bar or stack fills the mound's height. Tables in narrow columns get longer legs, so that
  the stacks keep to the bars' scale.
- In high-contrast mode, the bars that are as bad as yours have the system's highlight color, and the
  others are gray. The ground and the line where unusual begins have the color of text.
- Where the columns are too narrow for their figures, every other column's figures go on a second row.
- A text that Clear, an example or a link replaces is listed under the form, to be brought back.
- A tab remembers its texts, threshold and choice through a reload. A link doesn't carry the
  threshold, and one with an unknown choice is refused like any other mistake. Nothing is sent anywhere.
- A record goes with its tab, so it isn't left in the browser for the next person.
- The buttons that add or remove a result rewrite the text as letters. The results stay, but words
  and line breaks go.
- A link shows its record in plain letters, so a friend could read the answer from it. A friend who
  reloads before guessing sees the record too, in the field.
- A link that's cut short can open without warning as a shorter record, or with the default choice.
- Each percentage is rounded down, so the columns' can add up to a little less than the bracket's.

## The code

The page is in `site/src`. The rules are in `record`, `notation`, `quote`, `link`, `notepad`,
`threshold`, `picker`, `orderings`, `placings`, `counting`, `odds`, `lineup`, `trial` and `mound`,
which have no vars or views. `app` has the state, `visits` keeps a tab's visits from going stale,
`figures` writes numbers, and each of the others draws one part of the page. The scripts in `test/`
drive Chromium themselves, since a page test can't read computed styles, has no back/forward cache, and
finishes each animation before it looks.

The page uses Stet's look, icons, toasts and data table. It leaves out tabs, since the stages come in
a fixed order; tooltips, since every figure is already on show; and shortcuts, since Tab and Enter
reach every control. Zoomable isn't used because the tables are seen at full size before the sweep.
The threshold is a plain list and a field, and not a combobox, since the field only shows on "Another…".
