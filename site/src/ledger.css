.ledger {
  display: grid;
  grid-template-columns: minmax(0, 1fr);
  gap: 0.4rem;
  padding: 0.75rem;
  border-inline-start: 8px solid #2c5a92;
}

.ledger :global([role="tabpanel"]) { margin: 0; padding: 0 }
.kept { color: var(--kept); font-weight: 700 }
.kept::after { content: " ✓" }
.log { max-height: 32rem }
