.diary { display: grid; grid-template-columns: minmax(0, 1fr); gap: 0.5rem }
.diary :global([role="tabpanel"]) { margin: 0; padding: 0 }
.diary :global(.labeled-range) { min-width: 15rem }
.diary :global(.tape-tag) { margin-inline-end: 3px }

.balance { margin: 0.25rem 0 0.5rem; font-size: 1rem }

.ruling {
  margin: 0 0 0.5rem;
  padding: 0.3rem 0.7rem;
  border-radius: 6px;
  background: color-mix(in srgb, var(--tape) 25%, var(--paper));
}

.kept { color: var(--kept); font-weight: 700 }
