main { max-width: 86rem; margin-inline: auto; padding: 0.75rem clamp(0.5rem, 1.5vw, 1.5rem) 1.5rem }

.masthead { display: flex; flex-wrap: wrap; align-items: center; gap: 0.5rem; margin-bottom: 0.75rem }
.masthead:focus { outline: none }
.masthead hgroup { flex: 1 1 24rem }
.masthead h1 { font-size: clamp(1.4rem, 5vw, 1.8rem); line-height: 1.15 }
.masthead p { margin: 0 }

.calendar { margin-inline-end: 0.5rem }
.weeks { display: flex; gap: 3px; margin-top: 2px }
.weeks span { width: 10px; height: 10px; border: 1px solid var(--kept); border-radius: 50% }
.weeks .reached { background: var(--kept) }

.workbench { display: grid; grid-template-columns: minmax(0, 1fr) 27rem; align-items: start; gap: 1rem }
.below { grid-column: 1 / -1 }
.yard, .dock { display: grid; grid-template-columns: minmax(0, 1fr); gap: 0.6rem }

/* A focused button is scrolled clear of the roof and the pairs, which can stay in view. */
:global(html) { --pairs-room: 10rem; --dispute-room: 0rem; scroll-padding-block: 5rem var(--pairs-room) }

/* The pairs stick to the foot of the window, with any dispute above them. All that depends on that is here. */
@media (width >= 48rem) and (height >= 36rem) {
  .dock { position: sticky; bottom: 0.25rem; gap: 2px }
  :global(html) { scroll-padding-bottom: calc(var(--pairs-room) + var(--dispute-room)) }
}

/* The book is below the pairs. All that depends on that is here, whichever file draws it. */
@media (width < 73rem) {
  .workbench { grid-template-columns: minmax(0, 1fr) }

  /* A dispute moves from the book to just above the pairs, where it's seen before breeding. */
  .workbench :global(.ledger .disputed) { display: none }
  .dock :global(.disputed) { display: block; min-height: 0; box-shadow: 0 0 0 1px var(--rule) }
  :global(html) { --dispute-room: 4rem }

  /* A message goes to the top if the pairs are in its way. In a wider window, it lies over the book. */
  main :global(.messages.at-top) { --toasts-inset: 0 auto auto 1rem }

  /* Breeding scrolls to the top from anywhere, so only a different column keeps a second click on "Breed" off this.
     In a wider window, it's above the book. */
  .undo { order: 1; flex-basis: 100% }
}

/* In the tree, a tooltip lies over other dots, and lets a press through to them. */
main:has(:global(.tree):is(:hover, :focus-within)) :global(.tip) { pointer-events: none }

@media (width < 30rem) {
  .calendar { margin-inline-end: auto }
  .masthead :global(button) { padding-inline: 0.5rem }
}
