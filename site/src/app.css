/* The top of style.css lists the layouts. */

.page {
  position: relative;
  isolation: isolate;
  display: grid;
  grid-template-rows: auto 1fr;
  min-height: 100dvh;
}

.masthead { display: flex; align-items: center; gap: 0.5rem; padding: 0.75rem 1.5rem; }
h1 { display: flex; align-items: center; gap: 0.5rem; margin: 0 auto 0 0; font-size: 1.5rem; }

main {
  display: grid;
  grid-template:
    "before stage after" minmax(19rem, 1fr)
    "before controls after" auto
    / clamp(12.5rem, 19vw, 16rem) minmax(0, 1fr) clamp(15rem, 26vw, 22rem);
  gap: 0.25rem 1.25rem;
  width: 100%;
  max-width: 90rem;
  max-height: 62rem;
  margin: 0 auto;
  padding: 0 1.5rem 1.25rem;
}

.side {
  display: grid;
  grid-template-columns: minmax(0, 1fr);
  align-content: start;
  gap: 1rem;
  padding-top: 0.75rem;
}

.before { grid-area: before; }
.after { grid-area: after; }

/* The comb takes the room that's left, and never asks for more. */
.stage { grid-area: stage; position: relative; contain: size; }

.heading { display: grid; gap: 0.2rem; margin: 0; }
.heading > * { margin: 0; }
.heading h2 { font-size: 1.8rem; line-height: 1.1; }

.kicker {
  color: var(--primary-text);
  font-size: 0.75rem;
  font-weight: 700;
  letter-spacing: 0.09em;
  text-transform: uppercase;
}

.note { color: var(--soft-ink); }

/* Layout: compact. Three columns would squeeze the comb here. */
@media (max-width: 56rem), (max-width: 64rem) and ((orientation: portrait) or (max-height: 32rem)) {
  .masthead { gap: 0.25rem; padding: 0.15rem 0.6rem; }
  h1 { --token-size: 1.6rem; font-size: 1.2rem; }
  .roomy-only { display: none; }

  /* A notice takes the title's place, so that it moves and covers nothing else. */
  h1:has(+ :global(.notice)) { display: none; }

  main {
    grid-template:
      "before" auto
      "stage" minmax(min(80vw, 17.6rem), 1fr)
      "after" auto
      "controls" auto
      / minmax(0, 1fr);
    gap: 0 0.5rem;
    max-width: 44rem;
    max-height: none;
    padding: 0 0.6rem 0.4rem;
  }

  .stage { margin-block: -0.25rem; } /* The picture has a little empty room beyond its bees. */
  .side { gap: 0.25rem; padding: 0; }
  .after { grid-template-columns: minmax(0, 2fr) minmax(0, 3fr); }

  .heading { grid-template-columns: 1fr auto; align-items: baseline; gap: 0 0.5rem; }
  .heading h2 { order: -1; font-size: 1.25rem; }
  .kicker { font-size: 0.65rem; }
  .note { grid-column: 1 / -1; font-size: 0.8rem; line-height: 1.3; }
}

/* Layout: short. */
@media (max-width: 46rem) and (max-height: 46rem), (max-width: 64rem) and (max-height: 32rem) {
  .note { display: none; }
}

/* Layout: side by side. The comb has the full height. */
@media (min-width: 40rem) and (max-width: 64rem) and (max-height: 32rem),
  (46rem < width <= 56rem) and (orientation: landscape) {
  main {
    grid-template:
      "stage before" auto
      "stage after" 1fr
      "stage controls" auto
      / minmax(0, 1fr) minmax(22rem, 52%);
    gap: 0.25rem 0.5rem;
    max-width: none;
  }

  .after { align-content: stretch; }
}

/* Layout: half screen. It's tall enough for the look ahead to go under the jars. */
@media (46rem < width <= 56rem) and (height > 32rem) and (orientation: landscape) {
  .after { grid-template-columns: minmax(0, 1fr); }
}
