.shed { --wood: #8a5a36; container-type: inline-size; background: none; color: #33261a }

.roof {
  display: flex;
  flex-wrap: wrap;
  align-items: center;
  justify-content: space-between;
  gap: 0.25rem 1rem;
  padding: 0.7rem 2.25rem;
  border-bottom: 5px solid #1d4230;
  background: repeating-linear-gradient(90deg, #2f6b4f 0 22px, #2a6147 22px 26px);
  clip-path: polygon(1.4rem 0, calc(100% - 1.4rem) 0, 100% 100%, 0 100%);
  color: white;
}

.roof p { margin: 0 }
.time-left { display: flex; align-items: center; gap: 3px }
.time-left strong { margin-inline-start: 0.5rem }
.news { font-family: var(--font-heading); font-style: italic }

.scrap {
  width: 10px;
  height: 22px;
  border-radius: 2px;
  background: repeating-linear-gradient(#0000 0 3px, #5c4700 3px 4px) left / 4px 100% no-repeat, var(--tape);
  transition: opacity 0.4s;
}

.scrap.used { opacity: 0.2 }

.shelf {
  display: grid;
  grid-template-columns: repeat(6, minmax(0, 1fr));
  gap: 6px;
  margin-inline: 0.5rem;
  padding: 5px 7px;
  border-bottom: 3px solid #66401f;
  background: var(--wood);
}

.hutch, .nursery {
  --straw: repeating-linear-gradient(62deg, #0000 0 7px, #c99f4566 7px 8px) bottom / 100% 5.2rem no-repeat,
    repeating-linear-gradient(-40deg, #e9cc80 0 9px, #d9b560 9px 10px) bottom / 100% 5.2rem no-repeat;
  box-shadow: inset 0 3px 8px #3a201055;
}

.hutch {
  border-radius: 2.5rem 2.5rem 3px 3px;
  background: var(--straw), repeating-linear-gradient(45deg, #0000 0 9px, #7a5c3a26 9px 10px),
    repeating-linear-gradient(-45deg, #0000 0 9px, #7a5c3a26 9px 10px), #e3d2b4;
}

.nursery {
  position: relative;
  display: grid;
  grid-column: span 4;
  grid-template-columns: subgrid;
  border-radius: 3px;
  background: var(--straw), radial-gradient(ellipse at top, #fff8dc, #f5ddb0);
}

.sign { position: absolute; top: 1px; left: 5px; color: #6b4a26; font: italic 0.72rem var(--font-heading) }
.resident { position: relative; padding: 4px }
.figure { display: block; width: 100%; height: clamp(4.5rem, (100svh - 32rem) / 3, 7.5rem); padding: 0; background: none; cursor: pointer; transform-origin: bottom }
.nursery .resident { animation: arrive 0.5s ease-out }

.tags { position: absolute; top: 0.9rem; right: 3px; display: grid; justify-items: end; gap: 2px }

.label {
  display: grid;
  padding: 3px;
  border-radius: 6px;
  background: #fffdf5;
  box-shadow: 0 1px 2px #3a201066;
  font-size: 0.8rem;
  line-height: 1.25;
  text-align: center;
}

.kept .label { box-shadow: 0 0 0 2px #2f6b4f }
.name { font-family: var(--font-heading); white-space: nowrap }
.likely { color: #2c5a92; font-size: 0.75rem }
.buttons { display: flex; gap: 3px; margin-top: 2px }
.buttons :global(button) { flex: auto; min-width: 0; height: 1.6rem; min-height: 0; padding: 0; border-radius: 4px; font-size: 0.72rem }
.measure { border-color: #d9b23a; background: #fcebaa }

.figure[data-wriggle="still"] { --lean: 1deg; --hop: 0; animation: wriggle 0.5s }
.figure[data-wriggle="fidgety"] { --lean: 5deg; --hop: -2px; animation: wriggle 0.3s 2 }
.figure[data-wriggle="wild"] { --lean: 16deg; --hop: -14px; animation: wriggle 0.25s 4 }

@keyframes wriggle {
  25% { rotate: var(--lean); translate: 0 var(--hop) }
  75% { rotate: calc(-1 * var(--lean)) }
}

@keyframes arrive {
  from { opacity: 0; translate: 0 0.5rem }
}

@container (width < 42rem) {
  .shelf { grid-template-columns: repeat(4, minmax(0, 1fr)); gap: 5px 2px; margin-inline: 0; padding: 8px 4px }
  .figure { height: 6.4rem }
  .hutch { grid-column: span 2; margin-inline: 1px }
  .nursery .resident { padding-inline: 2px }
  .nursery .name { font-size: 0.68rem }
  .nursery .likely { font-size: 0.68rem }
  .nursery .buttons { flex-direction: column }
  .buttons :global(button) { height: 2rem }
  .roof { position: sticky; top: 0; z-index: 1; gap: 0; padding: 0.4rem 1.5rem }
  .news { flex-basis: 100%; min-height: 2lh; line-height: 1.15; align-content: center }
}

@media (prefers-reduced-motion: reduce) {
  .figure[data-wriggle], .nursery .resident { animation: none }
}
