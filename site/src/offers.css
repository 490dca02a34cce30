h2 { margin-bottom: 0.5rem }
.offers :global(.fair) { text-transform: capitalize }
.offers :global(:is(th, td):last-child) { text-align: end }
.bought { color: var(--kept); font-weight: 700 }

@media (width < 30rem) {
  .offers :global(.entries :is(th, td)) { padding-inline: 0.15rem }
}
