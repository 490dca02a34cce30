.stall { --stripe: var(--fair); --canvas: #fffaf0; container-type: inline-size; background: none; color: #33261a }

.awning {
  --stripes: repeating-linear-gradient(90deg, var(--stripe) 0 32px, var(--canvas) 32px 64px);
  position: relative;
  padding: 0.45rem 0 0.2rem;
  border-radius: 14px 14px 0 0;
  background: var(--stripes);
  filter: drop-shadow(0 2px 2px #3a201066);
}

/* Each stripe ends in a scallop. */
.awning::after {
  content: "";
  position: absolute;
  inset: 100% 0 auto;
  height: 14px;
  background: var(--stripes);
  mask: radial-gradient(16px 14px at top, #000 96%, #0000) 0 0 / 32px 100%;
}

h2 {
  width: fit-content;
  margin-inline: auto;
  padding: 0.1rem 1.25rem;
  border: 2px solid #66401f;
  border-radius: 6px;
  background: #f5ddb0;
  font-size: 1.3rem;
  rotate: -1.5deg;
}

.booth {
  display: grid;
  grid-template-columns: repeat(auto-fit, minmax(min(100%, 19rem), 1fr));
  gap: 0.4rem 0.75rem;
  margin-inline: 0.5rem;
  padding: 1.1rem 0.5rem 0.4rem;
  border: solid #8a5a36;
  border-width: 0 7px 9px;
  background: repeating-linear-gradient(#7b4a8c1c 0 12px, #0000 12px 24px) bottom / 100% 6rem no-repeat,
    repeating-linear-gradient(90deg, #7b4a8c1c 0 12px, #0000 12px 24px) bottom / 100% 6rem no-repeat, #f8edd8;
}

.patter { grid-column: 1 / -1; margin: 0; font-family: var(--font-heading); line-height: 1.25; text-align: center }
.pen { display: grid; grid-template-columns: 8.25rem minmax(0, 1fr); gap: 0.5rem }

.crate {
  display: grid;
  align-content: end;
  border: 3px solid #b07c45;
  border-radius: 3rem 3rem 4px 4px;
  background: repeating-linear-gradient(-40deg, #e9cc80 0 9px, #d9b560 9px 10px) bottom / 100% 5.4rem no-repeat,
    repeating-linear-gradient(90deg, #0000 0 11px, #b07c4555 11px 14px), #fff8dc;
  box-shadow: inset 0 3px 8px #3a201055;
}

.crate :global(.figure) { height: 6.2rem }

.pedigree {
  display: grid;
  align-content: space-between;
  padding: 0.3rem 0.5rem;
  border-top: 4px solid var(--stripe);
  border-radius: 3px;
  background: #fffdf5;
  box-shadow: 0 1px 3px #3a201066;
  font-size: 0.8rem;
}

h3 { color: var(--stripe); font-size: 0.85rem; font-style: italic; line-height: 1.2 }
ul { margin: 0; padding: 0; list-style: none }
li { display: grid; grid-template-columns: 3.4rem auto 1fr; align-items: center; justify-items: end; margin: 0; padding-block: 1px }
li + li { border-top: 1px solid #e4dcc5 }
li:first-child { font-weight: 700 }
.relation { justify-self: start }
.relation, small { color: #6b4a26 }
small { font-size: 0.7rem }

@container (width < 42rem) {
  .booth { margin-inline: 0.2rem; padding-inline: 0.3rem; border-inline-width: 4px }
  li { padding-block: 2px }
}

@container (width < 21rem) {
  .pen { grid-template-columns: 6.5rem minmax(0, 1fr); gap: 0.3rem }
  .crate :global(.buttons) { flex-direction: column }
}
