.tent {
  overflow: hidden;
  border-bottom: 10px solid #8a5a36;
  border-radius: 12px;
  background: repeating-linear-gradient(90deg, #fffaf0 0 72px, #fbefd6 72px 144px);
  color: #33261a;
  text-align: center;
}

.bunting { display: block; width: 100%; height: 36px }
h2 { margin: 0.75rem 1rem 0; font-size: clamp(1.6rem, 5vw, 2.6rem); line-height: 1.1 }
.summary { margin: 0.5rem 1rem; font-size: 1rem }

.bench {
  display: grid;
  grid-template-columns: repeat(4, minmax(0, 13rem));
  justify-content: center;
  gap: clamp(0.25rem, 2vw, 2rem);
  margin: 2rem 0 0;
  padding: 0 0.25rem;
  list-style: none;
}

.bench li { display: grid; grid-template: auto 1fr / minmax(0, 1fr); margin: 0 }
.champion { width: min(100%, 10rem); aspect-ratio: 100 / 126; margin-inline: auto }

.plinth {
  position: relative;
  display: grid;
  align-content: start;
  padding: 0.9rem 0.25rem 0.75rem;
  border-radius: 8px 8px 0 0;
  background: #e3d2b4;
  line-height: 1.25;
}

.own .plinth { background: #2f6b4f; color: white }
.plinth small { color: inherit }
.score { font: 700 clamp(1.1rem, 3vw, 1.9rem) var(--font-heading) }

.rosette {
  position: absolute;
  top: -2.6em;
  left: 0;
  display: grid;
  place-items: center;
  width: 3.4em;
  height: 3.4em;
  border-radius: 50%;
  background: radial-gradient(#fffdf5 44%, #0000 46%),
    repeating-conic-gradient(#fff4 0 10deg, #0000 10deg 20deg), var(--ribbon);
  color: var(--ribbon);
  font-size: clamp(0.6rem, 2vw, 0.95rem);
  font-weight: 700;
}

.rosette::after {
  content: "";
  position: absolute;
  inset: 90% 18% -40%;
  background: var(--ribbon);
  clip-path: polygon(15% 0, 85% 0, 100% 100%, 70% 75%, 50% 20%, 30% 75%, 0 100%);
}

.rosette[data-place="1"] { --ribbon: #bb3528 }
.rosette[data-place="2"] { --ribbon: #2c5a92 }
.rosette[data-place="3"] { --ribbon: #8a6a00 }
.rosette[data-place="4"] { --ribbon: #7b4a8c }

/* On a phone, a rosette's tails would hang over the breeder's name. */
@media (width < 52rem) {
  .rosette::after { display: none }
}
