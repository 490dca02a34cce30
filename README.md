# The Longest Ears in Town

A game about breeding show rabbits with an unreliable tape measure. Ear length comes from 72 small
genes and a warm nursery, every reading adds a wriggle, and only the genes are passed on.

Each week, **measure** up to six times, **keep** three does and three bucks for your six hutches, and
**breed** them. The herd book turns the whole family's readings into a likely range for what each
rabbit will pass on. Click a rabbit, its name or its dot in the family tree to see what its parents,
siblings and young add, even after it has left. After ten generations, the truth is shown beside
every choice and on every rabbit's page, and your herd is judged against three neighbors who began
with the same rabbits: one trusts the book, one the tape, and one picks at random. Three times a
season, you can **buy** a buck at a fair, and judge a stranger by his family's record. If you breed
too soon, you can **undo** it.

    stet run --watch    # serves it at http://127.0.0.1:8080, with Node 22.15 or later
    stet test           # some page tests need Chromium
    stet prove
    stet release        # writes the site to site/dist

It's written in Stet, whose pages are experimental. It has been tried only in Chromium.

## What the owner has decided

- **Letting a rabbit go leaves its hutch empty.** "Keep" takes the leftmost empty hutch in its row,
  and "Fill from the book" gives the empty ones, left to right, to the best-ranked rabbits not yet
  kept. A doe is paired with the buck directly below her. A rabbit can be dragged to any hutch in
  its row, and the others move aside, empty or not.
- **"New season" needn't keep the last book.** Asking first is enough.
- **Peeking at the save doesn't matter.** It's among the limits below.
- **A double click or tap on "Measure" takes one reading.** A press is part of a double if it comes
  less than half a second after the last one, on the same rabbit. That goes for a third press too,
  and for the keys. A press on another rabbit always measures, however quick.
- **"Tape or family?" is directly above the pairs** in any window so narrow that the book lies below
  them. Where the pairs stay at the foot of the window as you scroll, it stays with them.
- **"You're back in week 1." is clear of the pairs as it appears, and goes when you leave that week.**
- **From 320 pixels up, each name and its "×" fit inside their hutch,** and each label inside its
  button. On a phone, the name has a line to itself.

## The fairs

- The village fair is in week 4, with 10 families, the county fair in week 6, with 40, and the
  national in week 8, with 160. A family is two unrelated parents and their litter of four, and the
  seller has measured each once.
- Two young bucks are for sale: the one with the longest reading and, from the other families, the
  one whom the book rates highest. Ties go to the first drawn. They're the same whatever you've done.
- Their two families and the sellers' twelve readings enter the book for good. Those use none of your
  six, and are weighed like any others. You may measure the two bucks, but not their relatives.
- "Buy" takes the leftmost empty buck's hutch, and you may have only one of the two. Until you breed,
  you can let him go and buy the other. "Fill from the book" never buys. An unsold buck goes home.
- Each neighbor is offered the same two, ranks them with the shed's bucks, and keeps one at most.
- If you neither buy nor measure at a fair, it changes none of your rabbits, readings or ranges.
- A season that was saved before there were fairs has none, for you or your neighbors.

## Undoing a breeding

- "Undo breeding" goes back to the week that you've just left, as it was when you bred: the same
  shed, readings, measurements left and stall, with the six in the hutches that they had. The new
  kits are gone, and so is any plan for them.
- It leaves no trace, and wins you no measurement, hutch or buck.
- It goes back one week only. Once it's used, it can't be used again until you've bred.
- It outlasts a reload. A season that was saved before there was a button has it too, even for the
  breeding that it was saved after.
- When it can't be used, it's grayed out, and pressing it says why.

The owner has decided that there are three more times when it can't be used.
- **Once you've measured in the new week,** since every reading stays in the book.
- **When the new week has a fair,** since its sellers' readings are in the book for good too. So the
  breedings of weeks 3, 5 and 7 are final, in a season that has fairs. A fair week's own isn't.
- **On show day,** since you'd be choosing pairs again with everyone's genes known.

All through a week whose breeding will be final, a line above "Breed" says so, and why. That's weeks
3, 5, 7 and 10, or just week 10 in a season with no fairs. "Breed" asks no question about it.

## The rules, and how they're kept

The proofs are about the game's moves and figures. For every rule below, three things are only
tested: that each button makes its move, that the page shows the result, and that the season is
written to the browser and read back unchanged.

**The book ranks rabbits only by readings and family ties.**
- The compiler checks that only game.stet can ask a rabbit about its genes, and that neither the
  book's arithmetic nor the views can call game.stet, or play out a season to learn its truths. The
  arithmetic also knows the breed's general figures, such as how far a tape strays.
- Proved: the ranking has just the rabbits in the shed and that week's bucks for sale, in order of
  the book's best guess.
- Only tested: the estimates are right, against sums by hand and a second, slow model. Names and
  coats make no difference to them. About four ranges in five hold the truth.

**Nothing shows a rabbit's genes before the show.**
- Proved: the true values and the show's results are withheld until the tenth generation is born.
  No move leads back from the show.
- Proved: breeding writes the same names, coats and order in the book, whatever the herd's genes.
  Each of your rabbits gets the entry and the luck that births.stet drew for it, and the compiler
  checks that births.stet can't ask about genes. How much a rabbit wriggles doesn't depend on them
  either.
- Only tested: entries and genes are drawn from one seed, and no proof rules out a link between the
  draws. Over 500 seasons, no name, coat, sex or place goes with better genes or warmer nurseries.
  Over 300, no name or coat of a buck for sale says anything that the book doesn't.
- Only tested: the page passes on no hint. In weeks one and ten, opposite genes give the same words
  on every screen, the same ears, coats and family tree, and the same "Fill from the book".
  That includes the pages of all the rabbits in the shed, and of some that have left. The same goes
  for a fair's stall and its twelve pages.

**The bucks for sale are picked by readings and family ties alone, whatever you've done.**
- The compiler checks that fairs.stet, which picks them, can't ask about genes.
- Proved: of the young bucks that it's given, it picks the first with the longest reading, and the
  first with the book's best guess among the other families.
- Proved: a fair writes the same strangers and sellers' readings in the book, whatever you've
  measured or bred, given the same seed and as many rabbits before them.
- Only tested: that the strangers are unrelated to your rabbits, so that their genes are the same
  whatever you've bred.
- Only tested: how the families are drawn, measured and rated, and that the two that were picked are
  the two at the stall. Over 300 seasons, about four in five of their ranges hold the truth.
- Only tested: that a fair that's ignored changes nothing of yours, and how the neighbors choose.

**You get one buck at most from a fair.**
- Proved: in any week's pairs, every parent is from the shed, but for at most one buck who's for sale
  that very week.
- Proved: buying succeeds just when he's for sale, a buck's hutch is empty and neither of the two has
  one. He takes the leftmost, and a refusal changes nothing. No other move gives him a hutch, except
  that undoing a breeding gives back the one that he had.

**Measuring never changes a rabbit.**
- Proved: a measurement leaves every rabbit's genes, nursery and entry as they were, and no other
  move changes a rabbit that's been born, though undoing a breeding takes its kits away. The same
  pairs have the same kits, whatever you measured.

**Every reading stays in the book exactly as taken.**
- Proved: a measurement adds just one reading, which is what the tape said of that rabbit. With the
  same luck, the tape is out by as much for any rabbit, except that it never says less than 1 mm.
- Proved: no move changes, removes or reorders a reading, yours or a seller's. Apart from your
  measurements, all that's ever added is one reading for each rabbit from a fair, marked as the
  seller's. That it's what the seller's tape said is only tested.
- Proved: the lines for "Every reading" have each reading's week, rabbit and length, newest first.
- Only tested: the save matches a plain game all through a season of 96 readings, with reloads, and a
  tab that has missed another's reading doesn't save over it.
- Only tested: lengths from 1 mm to over 400 show as taken in the log, the shed, a rabbit's page and
  the show. How far the tape strays is only tested too.
- Only tested, in a simulated crash: the season outlasts a browser that's killed.

**An undone breeding leaves no trace, and wins you nothing.**
- Proved: undoing gives back the very season and plan that were bred, whoever has had a hutch since.
  So you have the same measurements left, hutches and bucks, and any pairs have the kits that they'd
  have had.
- Proved: you can undo just when it's week 2 to 10, the week has no readings, yours or a seller's,
  and you haven't undone since you last bred. Otherwise nothing changes. You can never get two weeks
  back.
- Proved: straight after breeding, you can undo unless a fair or the show has opened. A warning is
  due beforehand just when you couldn't, and has the same reason as the refusal. Both assume a save
  that hasn't been edited by hand.
- Only tested: that undoing doesn't stop with an error, that the warning and a grayed-out button
  give the right reason in words, and that they work in older saves.
- Only tested: at twelve widths from 320 to 1920 pixels, the button is in view after breeding, and
  is never above or below where "Breed" was.

**No saved season is replaced without your yes, even one that can't be read.**
- Proved: "New season", which begins a blank book, acts only after a yes to that very question. The
  compiler checks that the page writes to the save only there and when you make a move.
- Proved: a move keeps every reading of the season that's saved, and every rabbit but the last
  twelve when a breeding is undone. It leaves text that can't be read exactly as it is.
- Only tested: that the page then says so and offers no moves, and that the browser's storage keeps
  the text byte for byte, even if it's spoiled while the page is open.

**After ten generations, the truth is beside every choice.**
- Proved: each week's list has every rabbit that was in the shed or for sale, with its own true
  value and nursery, and its readings up to then.
- Proved: the most embarrassing reading is never a seller's.
- Only tested: how genes add up to a true value, who was bred with whom, what the book said at the
  time, the table itself and its averages, and "At the fairs".

**Every rabbit has a page, even one that has left.**
- Proved: a rabbit is said to have left just when it was in the shed and no longer is, and in the
  last week that it was there.
- Only tested: that a name in "Every reading" or the diary, or a dot in the tree, opens the right
  page, and gets the focus back. The page has the book's latest figures and, at the show, the
  rabbit's true value and nursery.
- Only tested: in every week and at the show, the middle of a dot is its own, whichever dots or
  tooltip are near it.

**Time and room are short.**
- Proved: a measurement succeeds just when the rabbit is one of the week's kits, their parents or a
  buck for sale, the season is on, and you've taken fewer than six that week.
- Proved: breeding succeeds just when the season is on, and the plan has three different does and
  three different bucks from the shed, one of whom may be for sale instead. Those pairs, in order,
  have four kits each.
- Only tested: a double or triple press on "Measure" takes one reading, by mouse, finger or key.
- Checked at run time, on each move and on loading: the saved plan has no other rabbits.

**Each hutch stays in its place, and the pairs that are bred are the pairs that were shown.**
- Proved: keeping or buying a rabbit, letting one go and filling from the book leave every other
  rabbit in the hutch that it had.
- Proved: the litters, in order, are those of the plan's three columns.
- Only tested: that keeping, buying, letting go, dragging and filling make the plan that you asked
  for. Seasons that were saved before hutches could be left empty have the same pairs.
- Only tested: you can't breed while a rabbit is in hand over another hutch.

**A tab that's out of date can't spoil your season.**
- Proved: a move does nothing if the book's rabbits aren't those that the tab was showing, as in
  another week or season. Nor does "Breed anyway" if the plan has changed, or "Start over" if the
  book or the unreadable text has.
- Only tested: that the page remembers rightly which book and plan you were asked about.

The layout is only tested: where "Tape or family?", the warning and the messages are, and that names
and labels fit. The compiler checks that only messages.stet shows a toast.

Most of the proofs don't rule out a move that stops with an error. Such a move changes nothing. The
proof about "New season" relies on Stet's experimental model of a page. A save that's edited by hand
is checked for its shape as it's loaded, but not for honesty or sense. If it breaks the page, "New
season" mends it.

The show's figures and the neighbors are only tested. Over 30 test seasons, the book's breeder
averages 185 mm, the tape's 167 and chance's 153. Without fairs, it's 180, 169 and 150.

## Where the brief was silent

- A week is a generation. A hutch holds one adult, and each pair's two does and two bucks share a
  nursery. Parents can be kept for as long as you like. Rabbits that aren't kept leave for good.
- How much a rabbit wriggled is recorded with the reading, and the book trusts a wild one less. A
  nursery's warmth is hidden, and the book knows only who shared one.
- What a rabbit "passes on" is the ear length that its genes alone would give. Kits average halfway
  between their parents. Inbreeding uses up variety, and does no other harm.
- Until the show, ears are drawn from the book, since true ones would give the game away.
  Differences are exaggerated.
- The kits of week 1 are the starting generation, "Start" in the charts, so week 2's are generation
  1. Generation ten are born on show day, and neither they nor their parents have left.
- In a chart, point at a dot to read it, or Tab to the chart and use Left, Right, Home and End. In
  the tree, Enter or Space opens the rabbit's page.
- A tree that's too wide for the window opens at the newest generation, and again each week.
- At a fair, "rates highest" goes by the whole millimeters that the book shows. A buck counts as
  bought, and has his dot, as soon as he has a hutch, and pressing "Bought" lets him go. If the other
  buck has a hutch and the row is full too, you're told that you may have only one.
- Major Tapsell takes a kit that he hasn't measured to be like the rest of his shed, and leaves the
  bucks for sale out of that average.
- An empty hutch moves aside for a rabbit, but can't be picked up itself.
- "Undo breeding" is at the top of the page, where each week opens. To keep the two out of line, it
  has a row of its own unless the book is beside the shed, and on a phone "Breed" is to the right of
  "Fill from the book".
- Every other message does as "You're back in week 1." does. It shows for five seconds at the foot of
  the window, or at the top if the pairs are in the way. A new one replaces the last.
- One season is saved in the browser. On a first visit, nothing is saved until you make a move.

## Limits

- A slow second press after "Breed anyway" can land on a "Measure" in the new week. That takes a
  reading, so the breeding can no longer be undone. A second press within half a second is ignored.
- If two tabs save within a few milliseconds, the browser may lose one of the moves.
- If the browser's storage is full, the page says so, and a reload loses the moves that weren't saved.
- A build from before the fairs can't read a season that has reached one, and leaves it as it is.
  In weeks 1 to 3 it can, and a move there saves it as a season with no fairs.
- A build from before "Undo breeding" forgets that it's been used, if you make a move there.
- If another tab's breeding closes a rabbit's page, undoing that breeding opens the page again.
- On a touch screen 320 pixels wide, the ranking is slightly wider than the book.
- A player can peek. The genes are in the browser's save, where they can be read or edited.

## The code

It's all in site/src.

| Part | Files |
|-|-|
| What the breeder knows | book, breed, kinship, estimate, evidence, tape, dispute, log, fairs |
| What's hidden | nature |
| The season | game, births, plan, undo, names, rivals, hindsight, judging |
| The saved state | save, session |
| Views during the season | app, shed, stall, planner, ledger, entry, help |
| Views at the show | show, podium, diary, offers |
| Shared by the views | portrait, marks, charts, scale, words, messages |

It uses Stet's look, data table, sortable list, tabs, dialogs, toasts and tooltips. It leaves out
extra/zoomable, since the family tree fits a desktop and just scrolls sideways on a phone, and
widgets/shortcuts, since nearly every command is about one rabbit and has its own button. On a phone
the diary folds its rows by its own styles, since the table's cards have no labels for the figures
and no place for the scale.
