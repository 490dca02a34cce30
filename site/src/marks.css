.tape-tag {
  display: inline-block;
  padding: 3px 4px 0;
  border: 1px solid var(--tape-edge);
  border-radius: 2px;
  background: repeating-linear-gradient(90deg, #0000 0 3px, #5c4700 3px 4px) top / 100% 3px no-repeat, var(--tape);
  color: #352900;
  font-size: 0.75rem;
  font-weight: 700;
  line-height: 1.25;
  white-space: nowrap;
}

.tape-tag.sellers { --tape: #e6d0f0; border: 1px dashed #7b4a8c }
.tape-tag[data-wriggle="fidgety"] { rotate: -3deg }
.tape-tag[data-wriggle="wild"] { rotate: 8deg }

.labeled-range, .labeled-ruler { display: flex; align-items: center; gap: 0.5rem }
:is(.labeled-range, .labeled-ruler) small { flex: none; width: 7.5ch; font-size: 0.72rem; white-space: nowrap }
.labeled-range .range-bar, .labeled-ruler .ruler { min-width: 3rem }

/* The margin is for a number at either end of the ruler. */
.range-bar, .ruler { display: block; width: calc(100% - 0.8rem); min-width: 5rem; margin-inline: 0.4rem; overflow: visible }
.range-bar { height: 1.25rem }
.ruler { height: 16px; fill: var(--muted-foreground); font-size: 11px; font-weight: 400 }
.ruler line { stroke: var(--muted-foreground) }
.tick { stroke: var(--rule) }
.band { stroke: var(--book); stroke-opacity: 0.35; stroke-width: 8 }
.truth { stroke: var(--truth); stroke-width: 3; stroke-linecap: round }
.guess { fill: var(--book) }
