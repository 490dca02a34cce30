.show { display: grid; grid-template-columns: minmax(0, 1fr); gap: 1rem }

.lessons { display: grid; grid-template-columns: repeat(auto-fit, minmax(16rem, 1fr)); gap: 1rem }
.lesson p { margin: 0; color: var(--muted-foreground) }
.revealed { --tree-ink: var(--truth) }
.figure { display: block; color: var(--truth); font: 700 1.8rem / 1.5 var(--font-heading) }
.readings h2 { margin-bottom: 0.5rem }
