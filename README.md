# The Longest Ears in Town

A game about breeding show rabbits with an unreliable tape measure. Ear length comes from 72 small
genes and a warm nursery, every reading adds a wriggle, and only the genes are passed on.

Each week, **measure** up to six times, **keep** three does and three bucks for your six hutches, and
**breed** them. The herd book turns the whole family's readings into a likely range for what each
rabbit will pass on. Click a rabbit to see what its parents, siblings and young add. After ten
generations, the truth is shown beside every choice, and your herd is judged against three neighbors
who began with the same rabbits: one trusts the book, one the tape, and one picks at random.

    stet run --watch    # serves it at http://127.0.0.1:8080, with Node 22.15 or later
    stet test           # some page tests need Chromium
    stet prove
    stet release        # writes the site to site/dist

It's written in Stet, whose pages are experimental. It has been tried only in Chromium.

## The rules, and how they're kept

**The book ranks rabbits only by readings and family ties.**
- The compiler checks that only game.stet can ask a rabbit about its genes, and that neither the
  book's arithmetic nor the views can call game.stet. The arithmetic also knows the breed's general
  figures, such as how far a tape strays.
- Proved: a game gives out its true values once the tenth generation is born, and not before. The
  ranking is in order of the book's best guess, and sorting it loses nobody.
- Only tested: the estimates are right, against sums by hand and a second, slow model. About four
  ranges in five hold the truth. Swapping every gene changes nothing in a test's reading of the
  shed and the book, including an ear's drawing.

**Measuring never changes a rabbit.**
- Proved: a measurement leaves every rabbit's genes, nursery and entry as they were, and the luck of
  the week's births too. No other move changes a rabbit that's been born.
- Only tested: the same pairs have the same kits, whether or not you measured.

**Every reading stays in the book exactly as taken.**
- Proved: a measurement adds just its own reading, and no move changes, removes or reorders one.
- Proved: the page's "New season", which begins a blank book, acts only after you've confirmed it.
- Only tested: readings survive a reload and a second tab, and can all still be found at the show.

**Time and room are short.**
- Proved: a measurement succeeds just when the rabbit is found in the shed, the season is on, and
  the week has had fewer than six. A plan has at most three rabbits in the does' row and three in the
  bucks', with none twice in a row.
- Only tested: finding who is in the shed, and that the pairs you planned are the ones that breed.

All that's drawn is only tested, and so are the show's figures and the rivals. Over 30 test seasons,
the book's breeder averages 180 mm, the tape's 169 and chance's 150.

## Where the brief was silent

- A week is a generation. A hutch holds one adult, and each pair's two does and two bucks share a
  nursery. Parents can be kept for as long as you like. Rabbits that aren't kept leave for good.
- How much a rabbit wriggled is recorded with the reading, and the book trusts a wild one less. A
  nursery's warmth is hidden, and the book knows only who shared one.
- What a rabbit "passes on" is the ear length that its genes alone would give. Kits average halfway
  between their parents. Inbreeding uses up variety, and does no other harm.
- Until the show, ears are drawn from the book, since true ones would give the game away.
  Differences are exaggerated.
- One season is saved in the browser, genes and all, so a determined player could peek or tamper
  there. If two tabs save within a few milliseconds, the browser may lose one of the moves.

## The code

It's all in site/src.

| Part | Files |
|-|-|
| What the breeder knows | book, breed, kinship, estimate, evidence, tape, dispute |
| What's hidden | nature |
| The season | game, plan, names, rivals, hindsight, judging |
| The saved state | session |
| Views during the season | app, shed, planner, ledger, entry, help |
| Views at the show | show, podium, diary |
| Shared by the views | portrait, marks, charts, scale, words |

It uses Stet's look, data table, sortable list, tabs, dialogs, toasts and tooltips. It leaves out
extra/zoomable, since the family tree fits a desktop and just scrolls sideways on a phone, and
widgets/shortcuts, since nearly every command is about one rabbit and has its own button.
