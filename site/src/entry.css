.entry { width: min(36rem, 100vw - 1rem); max-width: none; background: var(--paper) }

.look-up { display: inline; min-height: 0; padding: 0; color: inherit; font: inherit; text-decoration: underline dotted; text-underline-offset: 0.2em; cursor: pointer }
.look-up:hover { text-decoration-style: solid }

.heading { display: flex; align-items: end; gap: 1rem; margin-bottom: 1rem }
.heading p { margin: 0.2rem 0 0 }
.likeness { flex: none; width: 6.5rem; height: 8.2rem }

.story { margin: 0.5rem 0 0; padding: 0; list-style: none }

.story li {
  display: grid;
  grid-template-columns: 7.5rem minmax(0, 1fr) auto;
  align-items: center;
  gap: 0.1rem 0.75rem;
  margin: 0;
  padding-block: 0.35rem;
  border-top: 1px solid var(--rule);
}

.silent strong { font-weight: 400 }
.heard { display: flex; flex-wrap: wrap; grid-column: 1 / -1; gap: 0.2rem 0.75rem; color: var(--muted-foreground) }
