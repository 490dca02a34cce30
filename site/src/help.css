.help { width: min(34rem, 100vw - 1rem); max-width: none; background: var(--paper) }
h2:focus { outline: none }
h3 { margin-top: 1rem }
p, ol { margin-block: 0.4rem }
