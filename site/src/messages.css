/* A message has nothing to press but its ×. */
.messages :global(button:empty) { display: none }
