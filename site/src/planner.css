.planner { display: flex; flex-wrap: wrap; gap: 0.5rem 1rem; padding: 0.6rem 0.75rem 0.4rem }
.planner small { color: var(--muted-foreground); text-align: center }

.pairs, .actions { display: grid; align-content: start; gap: 4px }
.pairs { --hutch-height: 2rem; flex: 9 1 26rem; min-width: 0 }
.actions { flex: 1 1 10rem }
.actions button { height: auto; min-height: 2rem; padding: 0 0.25rem; line-height: 1.15; white-space: normal }
/* It's above "Breed", so that scrolling down never brings the button into view without it. */
.actions .final { color: var(--warning); font-size: 0.75rem; font-weight: 700; line-height: 1.15; text-wrap: balance }

.thirds { display: grid; grid-template-columns: repeat(3, minmax(0, 1fr)); gap: 6px; min-height: 0; margin: 0; padding: 0 }
.hint { grid-column: 1 / -1 }

.vacancy {
  display: grid;
  flex: 1;
  place-items: center;
  min-height: var(--hutch-height);
  border: 1px dashed var(--muted-foreground);
  border-radius: 6px;
  color: var(--muted-foreground);
  font-size: 0.8rem;
  text-align: center;
}

.hutch-row :global(li) {
  display: grid;
  grid-template: "handle name cross" minmax(0, 1fr) / auto minmax(0, 1fr) auto;
  align-items: center;
  gap: 0;
  min-height: var(--hutch-height);
  padding: 0 0 0 2px;
  border: 1px solid var(--kept);
  border-radius: 6px;
  background: color-mix(in srgb, var(--kept) 14%, var(--paper));
}

.hutch-row :global(li:has(.vacancy)) { display: flex; padding: 0; border: 0; background: none; cursor: default }
.hutch-row :global(li:has(.vacancy) button) { display: none }

.hutch-row :global(.sortable-handle) { grid-area: handle; margin-block: -1px }
.let-go { grid-area: cross; width: 1.5rem; min-width: 0; height: 100%; min-height: 0; margin: 0; padding: 0 }
.tenant { grid-area: name; font-family: var(--font-heading); font-size: clamp(0.78rem, 2vw, 0.95rem); overflow-wrap: anywhere; text-align: center }

/* "Breed" keeps to the right, clear of where "Undo breeding" comes into view. */
@media (width < 42rem) {
  .actions { flex-basis: 100%; grid-template-columns: repeat(2, minmax(0, 1fr)) }
  .actions small { grid-column: 1 / -1 }
  .actions .final { order: -1 }
}

/* A long name has no room between the handle and the ×, so it goes above them. */
@media (width < 30rem) {
  .pairs { --hutch-height: 3.25rem }
  .hutch-row :global(li) { grid-template: "name name name" 1fr "handle . cross" auto / auto minmax(0, 1fr) auto; padding: 0 }
  .tenant { padding-top: 0.2rem; line-height: 1.2 }
  .let-go { width: 2rem }
}

@media (width < 22rem) {
  .actions button { font-size: 0.85rem }
}
