/* A message has nothing to press but its ×. */
.messages :global(button:empty) { display: none }

/* In a wider window, a message lies over the book, beside the pairs. */
@media (width < 73rem) {
  .at-top { --toasts-inset: 0 auto auto 1rem }
}
