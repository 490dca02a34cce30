# Reviews

## 2027-01-09, of 9243be2

One small bug, in the layout. I found no wrong figure or panic, and no lost reading beyond the gaps
below. A "plain week" is as in TICKET.md, and the seed is 77.

### What I tried

All of it was on the built page, in Chromium.
- 67 seasons of random measuring, keeping, buying, reloading and undoing. Every range, ranking and
  row of the diary agreed with a model that I wrote separately. Each of 201 undos gave back the same
  save and the same words on the screen, and each refused one changed nothing.
- Undoing with a rabbit in hand, with the tables sorted, and from a second tab. Questions left open
  in one tab while another played on, the Back button, and a save that was cut short.
- Killing the browser 50 ms after an undo, full storage, and saves passed through two older builds.
- Double clicks and taps on "Breed", and widths from 300 to 2500 pixels. "Undo breeding" was never
  in line with "Breed".

### Bugs

1. **On the narrowest phones, a long name hides its hutch's "×".**
   - Input: on a touch screen 320 pixels wide, play six plain weeks. In week 7, keep Rosemary and
     press "Fill from the book".
   - Right answer: each of the six has a "×" inside its own hutch, which lets it go, as on a wider
     screen. README.md counts 320 pixels among the page's widths.
   - What it did: Rosemary's "×" is out of sight, under the next hutch. Its place is covered by the
     handle that moves Duchess, and a tap there doesn't let Rosemary go. The "×" of Duchess, Gherkin
     and Chutney hang outside their hutches. In week 10, "Breed generation 10" is also wider than its
     button. At 344 pixels, the tap works and the label fits.

### For the owner to decide

README.md names most of these, so I don't count them as bugs. I saw each one.
- **Four of the ten breedings can't be undone, and nothing says so as you breed.** Play three plain
  weeks, and "Undo breeding" answers "It's too late to undo. This fair's readings are in the book
  for good." So it is after weeks 5 and 7, and the show rules out week 10. The ticket makes no
  exception, though SPEC.md says that every reading stays. Should "Breed" warn in those weeks?
- **A slow second press on "Breed" can measure a rabbit, which ends the undo.** In a window of
  1920 by 950, in week 1, press "Fill from the book", "Breed" and "Breed anyway", and click the same
  spot 0.6 s later. Crumpet is measured, and it's too late to undo. It happens on a phone too, at
  some scroll positions. A second press within half a second is ignored.
- **Two tabs that measure at the same instant lose one reading,** with no warning: ten times in ten,
  by a script. A person could hardly do it.
- **With full storage, a reload loses every move since the last save,** and gives the measurements
  back. The page does say that it couldn't save.
- **Going back to an older build changes a season without a word.** One move in week 3, in the build
  from before the fairs, took away all three fairs. One move in the build from before "Undo breeding"
  let me undo twice, from week 3 to week 1.
- **A rabbit's page can reopen by itself,** which does no harm. Leave Ribbon's open in one tab, and
  breed in another, which closes it. Undo in the first tab, and it's open again.
