.diary { display: grid; grid-template-columns: minmax(0, 1fr); gap: 0.5rem }
.diary :global([role="tabpanel"]) { margin: 0; padding: 0 }
.diary :global(.labeled-range) { min-width: 15rem }
.diary :global(.tape-tag) { margin-inline-end: 3px }

.balance { margin: 0.25rem 0 0.5rem; font-size: 1rem }

.ruling {
  margin: 0 0 0.5rem;
  padding: 0.3rem 0.7rem;
  border-radius: 6px;
  background: color-mix(in srgb, var(--tape) 25%, var(--paper));
}

.kept { color: var(--kept); font-weight: 700 }

/* On a phone, each row folds onto three lines: the choice, its range, and then its readings and
   nursery. So does the header, which stays in view with the scale. */
@media (width < 60rem) {
  .diary :global([role="tablist"]) { flex-wrap: wrap; row-gap: 0 }
  .diary :global(:is(.entries, table, thead, tbody)) { display: block; min-width: 0; overflow: visible }
  .diary :global(thead) { position: sticky; top: 0; z-index: 2 }
  .diary :global(tbody :is(button, [tabindex])) { scroll-margin-top: 2.5rem }

  .diary :global(tr) {
    display: grid;
    grid-template-columns: 5.2rem minmax(0, 1fr) 3.6rem 3.6rem;
    height: auto;
    padding-block: 0.3rem;
    border-bottom: 1px solid var(--rule);
    background: var(--paper);
  }

  .diary :global(tr > :is(th, td)) {
    position: static;
    align-content: center;
    width: auto;
    min-width: 0;
    height: auto;
    padding-inline: 0.15rem;
    border: 0;
    overflow: visible;
    box-shadow: none;
    white-space: normal;
  }

  .diary :global(tr > :nth-child(5)) { grid-column: 1 / -1 }
  .diary :global(tr > :nth-child(6)) { grid-column: 1 / 3 }
  .diary :global(tr > :nth-child(7)) { grid-column: 3 / -1 }
  .diary :global(.labeled-range) { min-width: 0 }
}
