# The Longest Ears in Town

This is a game about breeding show rabbits with an unreliable tape measure. It teaches when a whole
family's record says more than one spectacular youngster. You have ten weeks to breed the longest
ears, with six hutches and six measurements a week. Then the truth is shown beside every choice that
you made, and your herd is judged against three neighbors'.

## Starting it

It's a web page, written in Stet, whose pages are experimental. It has been tried only in Chromium.

    stet run --watch    # serves it at http://127.0.0.1:8080, with Node 22.15 or later
    stet test           # some page tests need Chromium
    stet prove
    stet release        # writes the site to site/dist

## Your first week

1. Open the page. The shed has three pairs and their twelve kits. Each is marked "135–165 mm", which
   is what the herd book thinks that it's likely to pass on.
2. Press "Measure" under Agnes. Her reading goes on a scrap of yellow tape, and the book weighs it
   for her and for her four kits. Click her to see how. You have five measurements left.
3. Press "Keep" under Agnes, and then "Fill from the book", which chooses the other five parents.
4. Press "Breed generation 1", and then "Breed anyway", since you have measurements to spare. It's
   now week 2, with twelve new kits.
5. If that was too soon, press "Undo breeding", and you're back in week 1.

Each season's kits and readings come from a random seed. This plays a first week with seed 77,
measuring two kits of each litter, and prints the readings:

    stet eval site/src/seasons.tests 'plainly_until(2).herd.readings.map(taken => taken.mm)'

It gives `[124, 153, 114, 209, 163, 157]`. The 209 is Damson's, but he threw a tantrum and his
sister measured 114, so the book expects him to pass on only 156.

## The rules

Each subject below gives its rules, and says which are proved or checked by the compiler. **All the
others are only tested.** A † marks a choice that was put to the owner.

The proofs are about the game's moves and figures. It's only tested that each button makes its move,
that the page shows the result, and that the season is written to the browser and read back
unchanged. Most of the proofs don't rule out a move that stops with an error, which changes nothing.

### The rabbits

Ear length comes from 72 small genes and a warm nursery. What a rabbit "passes on" is the length
that its genes alone would give, and kits average halfway between their parents. Inbreeding uses up
variety, and does no other harm. Each pair's two does and two bucks share a nursery. Its warmth is
hidden, and the book knows only who shared one.

A week is a generation. The kits of week 1 are the starting generation, "Start" in the charts, so
week 2's are generation 1. Generation ten are born on show day, and neither they nor their parents
have left.

- It's proved that no move changes a rabbit that's been born, though undoing takes its kits away.
- Each week's litters, each fair's families and each reading draw their luck from a numbered stream.
  It's proved that a season's worth of those numbers are all different.

### Measuring

Every reading adds a wriggle. How much the rabbit wriggled is recorded with it, and the book trusts
a wild one less.

A double click or tap on "Measure" takes one reading.† A press is part of a double if it comes less
than half a second after the last one, on the same rabbit. That goes for a third press too, and for
the keys. A press on another rabbit always measures, however quick.

- It's proved that a measurement succeeds just when the rabbit is one of the week's kits, their
  parents or a buck for sale, the season is on, and you've taken fewer than six that week.
- It's proved that measuring leaves every rabbit's genes, nursery and entry as they were, and that
  the same pairs have the same kits, whatever you measured.
- It's proved that a measurement adds just one reading, which is what the tape said of that rabbit.
  With the same luck, any rabbit wriggles as much and the tape is out by as much, except that it
  never says less than 1 mm. How far it strays is only tested.

### The herd book

The book turns a whole family's readings into a likely range for what each rabbit will pass on. It
goes only by readings, family ties and the breed's general figures, such as how far a tape strays.

- It's proved that the ranking has just the rabbits in the shed and that week's bucks for sale, in
  order of the book's best guess.
- The estimates are only tested, against sums by hand and a second, slow model. Names and coats make
  no difference to them, and about four ranges in five hold the truth.
- It's proved that no move changes, removes or reorders a reading, yours or a seller's, and that the
  lines for "Every reading" have each one's week, rabbit and length, newest first.
- It's only tested that lengths from 1 mm to over 400 show as taken in the log, the shed, a rabbit's
  page and the show.

### Hutches and breeding

A hutch holds one adult, and each doe is paired with the buck directly below her. You can keep a
parent for as long as you like, and a rabbit that isn't kept leaves for good.

Letting a rabbit go leaves its hutch empty.† "Keep" takes the leftmost empty hutch in its row, and
"Fill from the book" gives the empty ones, left to right, to the best-ranked rabbits not yet kept. A
rabbit can be dragged to any hutch in its row, and the others move aside, empty or not. An empty
hutch can't be picked up, and you can't breed while a rabbit is in hand over another hutch.

- It's proved that keeping or buying a rabbit, letting one go and filling from the book leave every
  other rabbit in the hutch that it had. That they make the plan you asked for is only tested.
- It's proved that breeding succeeds just when the season is on, and the plan has three different
  does and three different bucks from the shed. One buck at most may instead be for sale that very
  week. The plan's three columns, in order, then have four kits each.
- It's checked at run time, on each move and on loading, that the saved plan has no other rabbits.

### The fairs

The village fair is in week 4, with 10 families, the county fair in week 6, with 40, and the
national in week 8, with 160. A family is two unrelated parents and their litter of four, and the
seller has measured each once. None is related to your rabbits, so their genes are the same whatever
you've bred.

Two young bucks are for sale: the one with the longest reading and, from the other families, the one
whom the book rates highest, in whole millimeters. Ties go to the first drawn. Their two families
and the sellers' twelve readings enter the book for good. Those use none of your six, and are
weighed like any others. You may measure the two bucks, but not their relatives.

A buck counts as bought, and has his dot in the tree, as soon as he has a hutch. Until you breed,
you can let him go, as pressing "Bought" does, and buy the other. If the other has a hutch and the
row is full too, you're told that you may have only one. An unsold buck goes home. If you neither
buy nor measure at a fair, it changes none of your rabbits, readings or ranges.

- It's proved that the two are picked by that rule from the young bucks that are put forward. How
  the families are drawn, measured and rated is only tested, and so is that the two that were picked
  are the two at the stall. Over 300 seasons, about four in five of their ranges hold the truth.
- It's proved that a fair writes the same strangers and readings in the book, whatever you've
  measured or bred, given the same seed and as many rabbits before them.
- It's proved that, apart from your measurements, all that's ever added to the readings is one for
  each rabbit from a fair, marked as the seller's. That it's what his tape said is only tested.
- It's proved that "Buy" succeeds just when he's for sale, a buck's hutch is empty and neither of
  the two has one. He takes the leftmost, and a refusal changes nothing. No other move gives him a
  hutch, not even "Fill from the book", except that undoing gives back the one that he had.

### Undoing a breeding

"Undo breeding" goes back to the week that you've just left, as it was when you bred. The new kits
are gone, and so is any plan for them. It outlasts a reload. It can't be used twice without breeding
in between, or in these three cases:†

- You've measured in the new week, and every reading stays in the book.
- The new week has a fair, whose sellers' readings stay too. So the breedings of weeks 3, 5 and 7
  are final, in a season that has fairs. A fair week's own isn't.
- It's show day, and you'd be choosing pairs again with everyone's genes known.

When it can't be used, it's grayed out, and pressing it says why. All through a week whose breeding
will be final, a line above "Breed" says so, and why. "Breed" asks no question about it.

- It's proved that undoing gives back the very season and plan that were bred, whoever has had a
  hutch since. So it leaves no trace and wins you nothing: you have the same shed, readings,
  measurements left, stall and hutches, and any pairs have the kits that they'd have had.
- It's proved that you can undo just when it's week 2 to 10 and none of those reasons holds.
  Otherwise nothing changes, and you can never get two weeks back.
- It's proved that straight after breeding, you can undo unless a fair or the show has opened. The
  warning is due just when you couldn't, and has the same reason as the refusal. Both assume a save
  that hasn't been edited by hand.
- The words of the warning and the refusals are only tested, and so is that undoing doesn't stop
  with an error.

### Rabbits' pages and the charts

Every rabbit has a page, even one that has left. It has the book's latest figures, and shows what
the rabbit's parents, siblings and young add. Open it by clicking the rabbit, its name in the book
or the diary, or its dot in the family tree. Whatever opened it gets the focus back.

In a chart, point at a dot to read it, or Tab to the chart and use Left, Right, Home and End. In the
tree, Enter or Space opens the page, and the middle of a dot is its own, whichever dots or tooltip
are near it. A tree that's too wide for the window opens at the newest generation, and again each
week.

- It's proved that a rabbit is said to have left just when it was in the shed and no longer is, and
  in the last week that it was there.

### Keeping the genes secret

Nothing shows a rabbit's genes before the show. Until then, ears are drawn from the book, with their
differences exaggerated.

- The compiler checks that only game.stet, and sellers.stet for the strangers at a fair, can ask a
  rabbit about its genes. So births.stet, which draws names and coats, and fairs.stet, which picks
  the bucks for sale, can't. It also checks that neither the book's arithmetic nor the views can
  call game.stet or sellers.stet, or play out a season to learn its truths.
- It's proved that the true values and the show's results are withheld until the tenth generation is
  born, and that no move leads back from the show.
- It's proved that breeding writes the same names, coats and order in the book, whatever the herd's
  genes, and that each of your rabbits gets the entry and the luck that were drawn for it.
- Entries and genes are drawn from one seed, so it's only tested that there's no link between them.
  Over 500 seasons, no name, coat, sex or place goes with better genes or warmer nurseries. Over
  300, no name or coat of a buck for sale says anything that the book doesn't.
- It's only tested that the page passes on no hint. In weeks one and ten, opposite genes give the
  same words on every screen, the same ears, coats and tree, and the same "Fill from the book". That
  includes the pages of all the rabbits in the shed and some that have left, and a fair's stall and
  its twelve pages.

### The show

After ten generations, the diary sets the truth beside every choice, and each rabbit's page gives
its true value and nursery.

The three neighbors began with your rabbits. Mrs. Ledger trusts the book, Major Tapsell trusts the
tape, and Little Dot picks at random. Each is offered the same two bucks at a fair, ranks them with
the shed's bucks, and keeps one at most. The Major takes a kit that he hasn't measured to be like
the rest of his shed, and leaves the bucks for sale out of that average. Over 30 test seasons, the
three average 185, 167 and 153 mm, or without fairs 180, 169 and 150.

- It's proved that each week's list has every rabbit that was in the shed or for sale, with its own
  true value and nursery, and its readings up to then.
- It's proved that the most embarrassing reading is never a seller's.
- It's only tested how genes add up to a true value, who was bred with whom, what the book said at
  the time, and how the neighbors choose. So are the show's figures, the diary's table and averages,
  and "At the fairs".

### Saving and starting again

One season is saved in the browser. On a first visit, nothing is saved until you make a move. "New
season" asks first, and then begins a blank book without keeping the last.† If the save can't be
read, the page says so and offers no moves.

Seasons from older builds carry on. One from before the fairs has none, for you or your neighbors.
One from before "Undo breeding" can undo even the breeding that it was saved after. One from before
hutches could be left empty has the same pairs.

- It's proved that "New season" acts only after a yes to that very question, which relies on Stet's
  experimental model of a page. The compiler checks that the page writes to the save only there and
  when you make a move.
- It's proved that a move keeps every saved reading, and every rabbit but the last twelve when a
  breeding is undone. It leaves text that can't be read exactly as it is. That the browser's storage
  keeps that text byte for byte, even if it's spoiled while the page is open, is only tested.
- It's proved that a move in a tab that's out of date does nothing, if the book's rabbits aren't
  those that the tab was showing, as in another week or season. Nor does "Breed anyway" if the plan
  has changed, or "Start over" if the book or the unreadable text has. That the page remembers
  rightly which book and plan you were asked about is only tested.
- It's only tested that the save matches a plain game all through a season of 96 readings, with
  reloads, that a tab which has missed another's reading doesn't save over it, and, in a simulated
  crash, that the season outlasts a browser that's killed.

### Messages and layout

A message, such as "You're back in week 1.", is clear of the pairs as it appears, and goes when you
leave that week.† It shows for five seconds at the foot of the window, or at the top if the pairs
are in the way. A new one replaces the last. The compiler checks that only messages.stet shows one.

"Tape or family?" is directly above the pairs in any window so narrow that the book lies below
them.† Where the pairs stay at the foot of the window as you scroll, it stays with them.

From 320 pixels up, each name and its "×" fit inside their hutch, and each label inside its button.†
On a phone, the name has a line to itself.

"Undo breeding" is at the top of the page, where each week opens. It's in view after breeding, and
is never above or below where "Breed" was. So it has a row of its own unless the book is beside the
shed, and on a phone "Breed" is to the right of "Fill from the book". This is tested at 24 widths
from 320 to 1920 pixels.

## Limits

- A slow second press after "Breed anyway" can land on a "Measure" in the new week. That takes a
  reading, so the breeding can no longer be undone. A second press within half a second is ignored.
- If two tabs save within a few milliseconds, the browser may lose one of the moves.
- If another tab's breeding closes a rabbit's page, undoing that breeding opens the page again.
- On a touch screen 320 pixels wide, the ranking is slightly wider than the book.
- If the browser's storage is full, the page says so, and a reload loses the moves that weren't
  saved.
- A build from before the fairs can't read a season that has reached one, and leaves it as it is. In
  weeks 1 to 3 it can, and a move there saves it as a season with no fairs.
- A build from before "Undo breeding" forgets that it's been used, if you make a move there.
- A player can peek, and that doesn't matter.† The genes are in the browser's save, where they can
  be read or edited. An edited save is checked for its shape as it's loaded, but not for honesty or
  sense. If it breaks the page, "New season" mends it.

## The code

It's all in site/src.

| Part | Files |
|-|-|
| What the breeder knows | book, breed, kinship, estimate, evidence, tape, dispute, log |
| What's hidden | nature |
| The season | game, births, streams, plan, undo, names, rivals, hindsight, judging |
| The fairs | sellers, fairs |
| The saved state | save, session |
| Views during the season | app, shed, stall, planner, ledger, entry, help |
| Views at the show | show, podium, diary, offers |
| Shared by the views | portrait, marks, charts, scale, words, messages |
| Shared by the tests | samples (small herds), seasons (whole games), visits (the page), windows (sizes) |

It uses Stet's look, data table, sortable list, tabs, dialogs, toasts and tooltips. It leaves out
extra/zoomable, since the family tree fits a desktop and just scrolls sideways on a phone, and
widgets/shortcuts, since nearly every command is about one rabbit and has its own button. On a phone
the diary folds its rows by its own styles, since the table's cards have no labels for the figures
and no place for the scale.
