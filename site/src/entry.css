.entry { width: min(36rem, 100vw - 1rem); max-width: none; background: var(--paper) }

.look-up { display: inline; min-height: 0; padding: 0; color: inherit; font: inherit; text-decoration: underline dotted; text-underline-offset: 0.2em; white-space: nowrap; cursor: pointer }
.look-up:hover { text-decoration-style: solid }

.heading { display: flex; align-items: end; gap: 1rem; margin-bottom: 1rem }
h2:focus { outline: none }
.heading p { margin: 0.2rem 0 0 }
.likeness { flex: none; width: 6.5rem; height: 8.2rem }

.story { margin: 0; padding: 0; list-style: none }

.story li, .story-scale {
  display: grid;
  grid-template-columns: 7.5rem minmax(0, 1fr) 1.7rem;
  align-items: center;
  gap: 0.1rem 0.75rem;
}

.story li { margin: 0; padding-block: 0.35rem; border-top: 1px solid var(--rule) }
.story-scale { margin-top: 0.5rem }
.story-scale > :global(*) { grid-column: 2 }

.silent strong { font-weight: 400 }
.heard { display: flex; flex-wrap: wrap; grid-column: 1 / -1; gap: 0.2rem 0.75rem; color: var(--muted-foreground) }

/* On a phone, a bar goes under its title, which leaves room for the scale's numbers. */
@media (width < 30rem) {
  .story li, .story-scale { grid-template-columns: minmax(0, 1fr) 1.7rem }
  .story li > :first-child { grid-column: 1 / -1 }
  .story-scale > :global(*) { grid-column: 1 }
}
