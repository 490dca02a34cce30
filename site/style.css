@import "stet/look";

@palette { color: #2f6b4f; gray: warm }

/* Each source of knowledge has one color throughout: the tape's yellow, the book's blue, the fair's purple and the truth's red. */
:root {
  --font-heading: "Iowan Old Style", "Palatino Linotype", Palatino, Georgia, serif;
  --radius: 8px;
  --ground: light-dark(#f1ecdc, #1d211c);
  --paper: light-dark(#fffdf5, #292b25);
  --rule: light-dark(#e4dcc5, #44463c);
  --tape: #f7cf45;
  --tape-edge: #8a6a00;
  --book: light-dark(#2c5a92, #8fb8ec);
  --fair: light-dark(#7b4a8c, #d3a6e6);
  --truth: light-dark(#bb3528, #ff8f80);
  --kept: light-dark(#2f6b4f, #7fc8a0);
}

html, body { background: var(--ground) }

.paper {
  min-width: 0;
  padding: 1rem;
  border: 1px solid var(--rule);
  border-radius: 12px;
  background: var(--paper);
  box-shadow: 0 2px 8px #3a2a1014;
}

h2, h3 { margin: 0; font-family: var(--font-heading) }
h2 { font-size: 1.4rem }
h3 { font-size: 1.1rem }

.footnote { margin: 0.5rem 0 0; color: var(--muted-foreground); font-size: 0.78rem; line-height: 1.35 }
.in-book { color: var(--book) }
.in-truth { color: var(--truth) }

/* Tables are set close, like the ruled lines of a ledger. */
.entries { border: 0; background: none }
.entries th, .entries tr:not(:hover) td { background: var(--paper) }
.entries :is(th, td) { height: 1.6rem; padding: 1px 0.4rem; border-color: var(--rule); font-size: 0.82rem }
.entries .stretch { width: 100%; min-width: 5rem }
