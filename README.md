# The Unlucky Toast Test

This page is for a player who thinks that they're cursed. You type your wins, draws and losses, and it
shows how ordinary your worst streak is among all the orders that the same results could have come in.

## Running it

The page is written in Stet, whose pages are experimental, and it has only been tried in Chromium. You
need `stet`, and Node 22.15 or later.

    stet run --watch       # serves the page at http://127.0.0.1:8080
    stet prove             # proves the claims
    stet test --scripts    # runs the tests and the scripts in test/, which need Chromium
    stet release           # writes site/dist, to be served at the top of a site

## An example

1. Type `W W L L L W L W L W` in the field. That's five wins and five losses, with three losses in a row.
2. Press **Drop the toast**. Your results fall on one of twelve tables, with wins butter side up and
   losses butter side down. The other tables get shuffled copies.
3. Press the table that you think is yours, or press **I can't tell**.
4. Press **Sweep into a mound**. The tables stack up by their longest streaks, in front of bars that
   show the true odds.

The page then says:

> No sign of a curse. Losing 3 in a row is ordinary.
>
> Of all the orders that your results could have fallen in, 50.0% have a losing streak at least as
> long. That isn't below the threshold of 5% (1 in 20).

The bill under the mound shows the counting: 126 of the 252 possible orders are as bad as yours, or
worse. The mound's mark, "Unusual from 5", says that it would have taken five losses in a row. From
here you can shuffle again, change the threshold, or copy a link that lets a friend look for your table.

## The rules and limits

A point that ends with the name of a module, as in *(proved in `record`)*, is proved. The others aren't,
and [How it's checked](#how-its-checked) says how they're tested.

### Writing a record

- A win is W, "win", "won", "victory" or "good". A draw is D, "draw", "drew", "tie" or "tied". A loss is
  L, "loss", "lose", "lost", "defeat" or "bad". Capitals don't matter, and letters can run together.
- Spaces, line breaks, full stops, dashes and cell marks separate results. A cell mark is a comma, a
  semicolon, a slash, a bar or a tab. Invisible characters are ignored.
- A text that isn't refused is read as exactly the results in it, in order. Up to 200 of the letters W,
  D and L are never refused, so what the page writes reads back as itself *(proved in `notation`)*.
- The buttons that add or remove a result rewrite the text as letters, so its words and line breaks go.
- Some draws can't be seen. A blank line, even one of tabs, a full stop, and one cell mark at either end
  of a line only separate, so a draw that's left as one of those is skipped. `L - L` is two losses.

### Texts that are refused

A text is refused for the first of these faults that it has. The last two are looked for a line at a time.

1. **It has a digit or an unknown word,** since skipping one would change the streaks.
2. **It has a heading,** such as `W/L` or `Win/Draw/Loss` above a column. That means that its first line
   has two or three results, no two alike, that two or more lines follow, and that each of those has
   exactly one. Lines without results are ignored. Any other heading that reads as results is counted
   as games, such as `Win` above a column, or `W/L` on the same line as the games.
3. **It mixes "good" or "bad"** with any other way of writing a result.
4. **It has more than 200 results,** which would make the toast too small to see.
5. **It has an empty cell,** which is the same cell mark twice on a line, with nothing visible between.
6. **Its dashes are uneven.** A line with a dash (hyphen, en or em) needs exactly one between each two
   results, with only spaces beside it, and none elsewhere. So `W-L-L` is read, but `L L - L L` and
   `L, —, L` are refused.

- A refusal says what's wrong, what to write instead, and where, and it marks the trouble in a quote from
  that line. Invisible characters aren't counted or quoted. It says to write D for a draw, and never to
  leave one out. For a heading, it says to delete the line, or to put its results one to a line.
- The quote has twelve characters at most *(proved in `quote`)*.

### The tables

- There are twelve tables. Yours has your record in its own order, and each of the others has exactly
  your wins, draws and losses *(proved in `lineup`)*.
- The shuffles and the choice of your table are fair, and nothing but the order of its toast sets your
  table apart before the guess. Picking a shuffle that happens to match your record isn't called wrong.
- Guessing and sweeping leave the tables as they were, and shuffling again keeps your record and its
  odds *(proved in `trial` and `app`)*.
- The tally of shuffles that did as badly as you counts the eleven copies of every deal since the toast
  was dropped, and never your own table *(proved in `lineup` and `trial`)*.
- With 200 results, the page pauses for a second or two before the toast falls, and for up to a second
  when the choice for draws changes.

### Streaks and draws

A draw lands on its edge, and is shuffled with the rest. A record with draws gets a choice of what they
do, beside the threshold on the first screen and under the mound. The whole page follows that choice.

| A draw… | A streak counts, and marks in red | `WLLDLW` has a streak of |
|-|-|-|
| ends a streak (the default) | losses in a row | 2 |
| is skipped | losses with no win between them | 3 |
| adds to a streak | losses and draws in a row, and is called winless | 4 |

- Your worst streak is a real one, no streak is longer, and none as long comes before it. It never has
  a win in it, and it counts a draw only if draws add to a streak *(proved in `record`)*.
- Changing the choice leaves the toast as it fell. The streaks, the odds and the tally follow the new
  choice, and changing it back restores them. The choice makes no difference to a record without draws
  *(proved in `trial` and `app`)*.

### The threshold

- The threshold is 5% unless you pick 10%, 1% or 0.1%, or choose "Another…" and type your own. That
  field starts with the threshold in use.
- The four usual thresholds are exactly 1 in 10, 20, 100 and 1,000 *(proved in `threshold`)*.
- A typed number is read exactly if it's from 0.01 to 20, with one or two decimals after a point or a
  comma, or none. It needs no leading zero. Any other is refused, even `5.` or `0.250`. What the page
  writes in the field reads back as itself *(proved in `threshold`)*.
- The number may have spaces around it, and a closing %. It takes effect on Enter, which doesn't drop
  the toast, or on leaving the field. One tap or click on a button both applies it and works the button.
- The threshold in use is the one that was picked or typed. A refused text leaves it as it was, and so
  does choosing "Another…". Picking a usual one ends any refusal. Changing the threshold leaves the
  toast, the tally and the exact counts as they were *(proved in `picker` and `app`)*.
- A refusal shows beside the field on both screens, and putting the text right or reloading also ends it.
  Meanwhile the first screen won't drop the toast, but "Shuffle again" and links still work.
- A threshold is written without trailing zeros, as in "0.25% (1 in 400)". The bracket is left out unless
  it holds a whole number, as in "3%".

### The odds and the verdict

- The odds are exact whole-number counts, and never depend on the shuffles. They're the number of orders
  with a streak at least as long as yours, out of all the orders, just as if each had been listed once
  and checked. The number of orders is the same under every choice for draws, and a chance is always
  from 0 to 100% *(proved in `orderings`, `counting`, `chance` and `trial`)*.
- A streak is called unusual when its odds are below the threshold, and only then. Odds that equal it
  aren't below it *(proved in `odds` and `trial`)*.
- The verdict is that the toast can't tell when your worst streak is two or more and no streak would be
  unusual, and only then. The stamp and each row of the table of odds agree *(proved in `trial`)*.
- "It takes a streak of 9 or more" is exact, and is given whenever some streak is unusual. Every streak
  from that length up to the longest possible is unusual, and no shorter one is *(proved in `odds`)*.
- Rounding never moves odds that get a verdict across the threshold. A percentage is rounded down. At
  the four usual thresholds it has one decimal, and "about 1 in" is rounded up *(proved in `chance`)*.
- At other thresholds, a percentage gets a second decimal where one wouldn't settle its side, so at
  0.25%, odds of 0.27% aren't written as 0.2%. "About 1 in" is rounded up unless that would cross over.
- The verdict gives odds below 1 in 1,000,000,000 as "fewer than 1 in a billion". The bill always has
  the exact counts, and a long count wraps only after a comma.
- Each term in the bill's last step counts the orders that it describes, and together they come to the
  number that are luckier than yours *(proved in `counting`)*.

The counts come from a recurrence. If `A(w, l)` counts the orders of `w` wins and `l` losses that never
lose `k` in a row, then `A(w, l) = A(w − 1, l) + A(w, l − 1) − A(w − 1, l − k)`. With `d` draws, each
of those orders stands for all the ways of placing the draws in it *(proved in `placings`)*:

| A draw… | Orders with no streak of `k` |
|-|-|
| ends a streak | `A(w + d, l) × C(w + d, d)` |
| is skipped | `A(w, l) × C(w + l + d, d)` |
| adds to a streak | `A(w, l + d) × C(l + d, d)` |

### The mound

- The columns have the true odds, and cover each streak once, from the shortest that's possible to the
  longest. Their counts add up to all the orders. Your streak starts a column, and the counts from there
  on add up to the verdict's *(proved in `mound`)*.
- The mark "Unusual from 9" is exact. That streak starts a column, and the mark is there whenever some
  streak is unusual *(proved in `mound`)*.
- Each table stands in its own streak's column, on the floor or on another table, and no two share a
  spot *(proved in `mound`)*.
- Rare streaks share a column, as do widely spread ones. Your table is on top of its stack.
- The figures under the columns get no verdict, so they're always rounded down to one decimal. They can
  add up to a little less than the odds above them, and can cross a typed threshold. At 2.35%, a column
  of 2.38% says 2.3%.
- The tallest bar or stack fills the mound's height. In narrow columns the tables get longer legs, to
  keep to the bars' scale, and every other column's figures go on a second row if they need the room.
- In high-contrast mode, the bars that are as bad as yours have the system's highlight color, and the
  others are gray. The ground and the line where unusual begins have the color of text.

### Links

- A link holds a record, and its choice for draws if it has any, as in `#LDLW&draws=adds`. Both read
  back as they were written *(proved in `link`)*.
- A link whose record is read and has no draws leaves the tab's choice alone. Any other link that ends in
  a known choice makes that the tab's, even if its record is refused. A link with no known choice sets
  the default if its record is read and has draws, and otherwise keeps the tab's *(proved in `link`)*.
- A link doesn't carry the threshold. One with an unknown choice is refused like any other mistake.
- If the browser won't copy a link, the page shows it in a message that stays.
- A link shows its record in plain letters, so a friend could read the answer from it. A friend who
  reloads before guessing sees the record too, in the field.
- A link that's cut short can open without warning as a shorter record, or with the default choice.

### What a tab remembers

- A tab remembers its texts, its threshold and its choice for draws through a reload. A typed threshold
  comes back with its field showing. It all goes with the tab, so no record is left in the browser for
  the next person, and nothing is sent anywhere.
- The form that's saved gives back the same texts, threshold and choice *(proved in `memory`)*.
- A text that Clear, an example or a link replaces is kept, unless it's blank, until you ask for it to
  be forgotten *(proved in `notepad`)*.
- Those texts are listed under the form to be brought back, with the newest first, though one that's
  already listed keeps its place. No copy is kept when you type or paste over a text, or use the buttons
  that add or remove a result.
- One tab can hold several visits to the page. If another of them has changed what the tab remembers,
  Back or Forward shows the first screen, with the latest of it. Otherwise a visit that the browser has
  kept is as it was left.
- Chromium can give a kept visit an old copy of the tab's storage, so each change has it discard the
  tab's other visits. A duplicated tab can discard its original's too, which only loses their tables.
- Back and Forward have one gap. If the tab also went to another page of the same domain, just before or
  after a visit, that visit can still come back with the old copy. Forward has the latest, until
  something is changed in the old one. No way was found to close this without saving outside the tab.

## How it's checked

**The proofs** are about the functions behind the page, and hold for a record of any length under each
choice for draws. Those in `app` rely on Stet's experimental model of a page. That each control calls
the right function, and that the page shows and saves its answer, is only tested.

**The tests** in `site/src` cover the other rules. They compare the reader with a plain model of which
texts are refused, and look for a panic in it. They count many shuffles to see that they're fair. Page
tests read back the toast, the red slices, the tally, the mound, the verdict, the bill and the table of
odds, with up to 200 results. They also try links, reloading and the layout on a phone.

**The scripts** in `test/` drive Chromium themselves, for what a page test can't see or do. They test
that your table is disguised in each seat, for one record (`disguise`), the animations (`falling`),
emulated high contrast (`contrast`), presses that apply a threshold (`pressing`), Back and Forward
(`returning`), and a clipboard that refuses (`copying`).

**Two things are checked as the page runs.** One is that a chance can be turned into a bar's height,
since the library's division into a float claims nothing. The other is that the bill's terms are only
asked for a streak that's in range, which is proved for the verdict and the table of odds.

## The code

The page is in `site/src`, where a module's tests and styles share its name. Start with `app`, which has
the state and fits the screens together. The modules in the middle column have no vars or views.

| Topic | Rules and words | State and views |
|-|-|-|
| Reading a record | `notation` reads and writes one, and has the order of refusals. `scanner` finds the results or an unknown word, `checks` has the other refusals, and `mistake`, `quote` and `characters` point to the trouble. | `entry` is the first screen, with `examples`, `toaster`, and `refusal` for each refusal's words. |
| The tab | `memory` is what's remembered and how it's saved, `notepad` has the texts, and `link` reads and writes links. | `earlier_texts` lists the replaced texts, `sharing` copies a link, and `visits` discards stale visits. |
| The settings | `threshold` reads one, `picker` is what its control holds, and `wording` has the words for each choice for draws. | `settings` has both controls. |
| The tables | `record` finds streaks, `lineup` deals the tables, `trial` leads from the guess to the verdict, and `mound` stacks them. | `room` holds each `dining_table`, its `toast` and the `bars`, under the `prompt`. |
| The odds | `counting` has the recurrence, `odds` has every streak's count, `chance` compares and rounds one, and `figures` and `verdict` put them into words. | `findings` holds the `bill` and the `odds_table`, whose counts are `wrappable`. |

`notation_spec`, `orderings` and `placings` never run. They're what the reader and the counting are
proved against, so keep them apart from that code, as the tests' plain models are. The page tests share
their steps in `playing.tests`. The scripts share theirs in `playing.mjs`, and `chromium.mjs` drives
the browser for them.

The page uses Stet's look, icons, toasts and data table. It leaves out tabs, since the stages come in
a fixed order; tooltips, since every figure is already on show; and shortcuts, since Tab and Enter
reach every control. Zoomable isn't used because the tables are seen at full size before the sweep.
The threshold is a plain list and a field, and not a combobox, since the field only shows on "Another…".
