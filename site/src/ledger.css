.ledger {
  display: grid;
  grid-template-columns: minmax(0, 1fr);
  gap: 0.4rem;
  padding: 0.75rem;
  border-inline-start: 8px solid #2c5a92;
}

.ledger :global([role="tabpanel"]) { margin: 0; padding: 0 }
.ranked { min-width: 6rem; min-height: 0; padding: 0; cursor: pointer; white-space: nowrap }
.ranked:hover { text-decoration: underline }
.kept { color: var(--kept); font-weight: 700 }
.kept::after { content: " ✓" }
.ranked:has(+ .for-sale) { min-width: 0 }
.for-sale { margin-inline-start: 0.3rem; padding-inline: 0.3rem; border-radius: 4px; background: var(--fair); color: var(--paper); font-size: 0.7rem; font-weight: 700 }
.log { max-height: 32rem }
.ledger .stretch { white-space: normal }

.margin-note {
  align-content: center;
  min-height: 4.8rem;
  margin: 0;
  padding: 0.4rem 0.7rem;
  border-radius: 6px;
  background: color-mix(in srgb, var(--book) 8%, var(--paper));
  font-family: var(--font-heading);
  font-style: italic;
  line-height: 1.3;
}

.margin-note.disputed { background: color-mix(in srgb, var(--tape) 25%, var(--paper)) }
/* app.css shows a dispute here when the book is below the pairs. */
.above-pairs { display: none }

/* On a phone, the names give up their spare room to the scale. */
@media (width < 30rem) {
  .ranked { min-width: 0 }
  .for-sale { display: block; width: fit-content; margin: 0 0 2px }
  .ledger :global(.entries :is(th, td)) { padding-inline: 0.2rem }
}
