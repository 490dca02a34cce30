.plot { display: grid; grid-template-columns: 2rem minmax(0, 1fr) }
svg { box-sizing: content-box; width: 100%; height: 18rem; padding-block: 1rem 1.5rem; overflow: visible }
/* The scale stays in view while the tree scrolls under it. */
.lengths { position: sticky; left: 0; background: var(--paper) }
text { fill: var(--muted-foreground); font-size: 0.75rem }
line { pointer-events: none }
.rule { stroke: var(--rule) }

[data-breeder="player"] { --ink: var(--kept) }
[data-breeder="bookworm"] { --ink: var(--book) }
[data-breeder="showman"] { --ink: light-dark(#bd8f00, #f7cf45) }
[data-breeder="dreamer"] { --ink: light-dark(#b8659a, #e3a3cc) }

.trail { fill: var(--ink) }
.trail line { stroke: var(--ink); stroke-width: 2; stroke-dasharray: 5 4 }
.trail[data-breeder="player"] line { stroke-width: 4; stroke-dasharray: none }

.legend { display: flex; flex-wrap: wrap; gap: 0.25rem 1.25rem; margin: 0.5rem 0 0; padding: 0 }
.legend li { display: flex; align-items: center; gap: 0.4rem; margin: 0 }
.legend li::before { content: ""; width: 1.5rem; border-top: 3px dashed var(--ink) }
.legend [data-breeder="player"]::before { border-top-style: solid }

.tree { --ink: var(--tree-ink, var(--book)) }
/* A reversed row starts out scrolled to its right end, where the newest generation is. */
.scroller { display: flex; flex-direction: row-reverse; overflow-x: auto; scroll-padding-left: 2rem }
/* This puts the dots at least 5px apart, so that none covers the middle of the one before it. */
.scroller .plot { flex: 1; min-width: calc(2rem + var(--columns) * max(5rem, 80px)) }
.axis-title { margin: 0; color: var(--muted-foreground); font-size: 0.75rem; font-weight: 700; text-align: center }
.tie { stroke: var(--ink); stroke-opacity: 0.1 }
.tie.bred { stroke-opacity: 0.35 }
/* An outline can swell over the next dot's middle, so it takes no presses. */
.member { fill: var(--paper); stroke: var(--ink); stroke-width: 1.2; cursor: pointer; pointer-events: fill }
.member.bred { fill: var(--ink) }
.member.bought { fill: var(--fair); stroke: var(--fair); stroke-width: 4; stroke-dasharray: 1.7 1.44 }
.member:is(:hover, :focus-visible) { stroke-width: 4 }
.member.bought:is(:hover, :focus-visible) { stroke-width: 7 }
