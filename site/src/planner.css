.planner { display: flex; flex-wrap: wrap; gap: 0.5rem 1rem; padding: 0.6rem 0.75rem 0.4rem }
.planner small { color: var(--muted-foreground); text-align: center }

.pairs, .actions { display: grid; align-content: start; gap: 4px }
.pairs { flex: 9 1 26rem; min-width: 0 }
.actions { flex: 1 1 10rem }
.actions button { height: 2rem; min-height: 0 }
/* It's above "Breed", so that scrolling down never brings the button into view without it. */
.actions .final { color: var(--warning); font-size: 0.75rem; font-weight: 700; line-height: 1.15; text-wrap: balance }

.thirds { display: grid; grid-template-columns: repeat(3, minmax(0, 1fr)); gap: 6px; min-height: 0; margin: 0; padding: 0 }
.hint { grid-column: 1 / -1 }

.vacancy {
  display: grid;
  flex: 1;
  place-items: center;
  height: 2rem;
  border: 1px dashed var(--muted-foreground);
  border-radius: 6px;
  color: var(--muted-foreground);
  font-size: 0.8rem;
}

.hutch-row :global(li) {
  display: flex;
  align-items: center;
  gap: 0;
  height: 2rem;
  min-height: 0;
  padding: 0 0 0 2px;
  border: 1px solid var(--kept);
  border-radius: 6px;
  background: color-mix(in srgb, var(--kept) 14%, var(--paper));
}

.hutch-row :global(li:has(.vacancy)) { padding: 0; border: 0; background: none; cursor: default }
.hutch-row :global(li:has(.vacancy) button) { display: none }

.let-go { flex: none; width: 1.5rem; min-width: 0; height: 100%; min-height: 0; margin: 0; padding: 0 }
.tenant { flex: 1; font-family: var(--font-heading); font-size: clamp(0.78rem, 2vw, 0.95rem); text-align: center }

/* "Breed" keeps to the right, clear of where "Undo breeding" comes into view. */
@media (width < 42rem) {
  .actions { flex-basis: 100%; grid-template-columns: repeat(2, minmax(0, 1fr)) }
  .actions button { padding-inline: 0 }
  .actions small { grid-column: 1 / -1 }
  .actions .final { order: -1 }
}
