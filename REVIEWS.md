# Reviews

## 2027-01-09, of 9243be2

One small bug, in the layout. I found no wrong figure or panic, and no lost reading beyond the gaps
below. A "plain week" is as in TICKET.md, and the seed is 77.

### What I tried

All of it was on the built page, in Chromium.
- 67 seasons of random measuring, keeping, buying, reloading and undoing. Every range, ranking and
  row of the diary agreed with a model that I wrote separately. Each of 201 undos gave back the same
  save and the same words on the screen, and each refused one changed nothing.
- Undoing with a rabbit in hand, with the tables sorted, and from a second tab. Questions left open
  in one tab while another played on, the Back button, and a save that was cut short.
- Killing the browser 50 ms after an undo, full storage, and saves passed through two older builds.
- Double clicks and taps on "Breed", and widths from 300 to 2500 pixels. "Undo breeding" was never
  in line with "Breed".

### Bugs

1. **On the narrowest phones, a long name hides its hutch's "×".**
   - Input: on a touch screen 320 pixels wide, play six plain weeks. In week 7, keep Rosemary and
     press "Fill from the book".
   - Right answer: each of the six has a "×" inside its own hutch, which lets it go, as on a wider
     screen. README.md counts 320 pixels among the page's widths.
   - What it did: Rosemary's "×" is out of sight, under the next hutch. Its place is covered by the
     handle that moves Duchess, and a tap there doesn't let Rosemary go. The "×" of Duchess, Gherkin
     and Chutney hang outside their hutches. In week 10, "Breed generation 10" is also wider than its
     button. At 344 pixels, the tap works and the label fits.

### For the owner to decide

README.md names most of these, so I don't count them as bugs. I saw each one.
- **Four of the ten breedings can't be undone, and nothing says so as you breed.** Play three plain
  weeks, and "Undo breeding" answers "It's too late to undo. This fair's readings are in the book
  for good." So it is after weeks 5 and 7, and the show rules out week 10. The ticket makes no
  exception, though SPEC.md says that every reading stays. Should "Breed" warn in those weeks?
- **A slow second press on "Breed" can measure a rabbit, which ends the undo.** In a window of
  1920 by 950, in week 1, press "Fill from the book", "Breed" and "Breed anyway", and click the same
  spot 0.6 s later. Crumpet is measured, and it's too late to undo. It happens on a phone too, at
  some scroll positions. A second press within half a second is ignored.
- **Two tabs that measure at the same instant lose one reading,** with no warning: ten times in ten,
  by a script. A person could hardly do it.
- **With full storage, a reload loses every move since the last save,** and gives the measurements
  back. The page does say that it couldn't save.
- **Going back to an older build changes a season without a word.** One move in week 3, in the build
  from before the fairs, took away all three fairs. One move in the build from before "Undo breeding"
  let me undo twice, from week 3 to week 1.
- **A rabbit's page can reopen by itself,** which does no harm. Leave Ribbon's open in one tab, and
  breed in another, which closes it. Undo in the first tab, and it's open again.

## 2027-01-09, a second look, of 6ba0777

Two small bugs, both in the layout. I found no wrong figure or lost reading, and no panic in play.
The code is the same as in the review above, and I didn't repeat its trials. The seed is 77.

### What I tried

All of it was on the built page, in Chromium.
- 40 seasons with seeds of their own: random ones, ones that follow the book, ones that keep its
  worst, and ones that keep the same parents and measure one rabbit six times a week. The show's
  four cards, the player's line in the chart and the diary's averages agreed with a model that I
  wrote separately. So did 400 rabbits' pages: all five steps, the week of leaving and the truth.
- Clicking or tapping every dot in the tree of week 10, at three widths. Sorting the diary by each
  column while changing weeks, and the ranking by "Tape", with its blanks.
- Playing by the keys, holding Enter down, pressing other buttons with a rabbit in hand, and double
  clicks on ten buttons other than "Breed".
- Tablets, a phone on its side, dark mode, forced colors, large text, and a processor slowed six
  times, where the longest wait was 1.6 s, for the show.
- Plain HTTP, and a browser that blocks storage, where the season plays to the show and the page
  says that it can't save. Five saves edited into nonsense, each of which "New season" mended.

### Bugs

1. **In a late week, pressing the middle of a dot in the tree can open another rabbit's page.**
   - Input: on a touch screen 390 pixels wide, play nine plain weeks. In week 10, tap the very
     middle of Penne's dot, the first of the four at 166 mm in generation 9.
   - Right answer: Penne's page. README.md says that a dot opens its rabbit's page, and the tree
     says "Click any to open its page."
   - What it did: it opened Ravioli's. Ten of the 126 dots opened a neighbor's page: Tweed's gave
     Denim's, Linnet's gave Puffin's, and Chutney's gave Rosemary's, who is of another litter. The
     same ten go wrong with a mouse in a window 1024 wide, and none does at 1400. On the phone, the
     middles of two dots are covered in week 6 too, and three in week 7.
2. **On a tablet, "Tape or family?" is below the pairs or behind them, so you can breed without
   seeing it.**
   - Input: in a window of 1024 by 768, play three plain weeks. In week 4, without scrolling, press
     "Fill from the book", "Breed generation 4" and "Breed anyway".
   - Right answer: the note shows above the pairs, saying that the book expects 155 from Damson and
     160 from Apollo. README.md says that it "is above the pairs in any window so narrow that the
     book lies below them". The owner asked for that, on a phone, so as not to breed without it.
   - What it did: the pairs and "Breed" were on the screen, and the note began 250 pixels below the
     window's edge. Damson was bred, and the note was never seen. It's the same at 768 by 950, 820
     by 1100, 960 by 950 and 1160 by 700. In week 3, at 1024 by 768, it's hidden behind the pairs.
     It shows once you scroll past the last shelf. At widths of 760 and 1200, it's where it should be.

### For the owner to decide

- **A double click on "Measure" spends two of the week's six,** and so does a double tap. In week 2,
  two presses on Scarlet's, 150 ms apart, left four. Measuring again is allowed, so I don't count it
  as a bug, but the reading can't be taken back. Holding Enter down spends just one.
