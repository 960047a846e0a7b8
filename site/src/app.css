.page { display: grid; grid-template-rows: auto 1fr; min-height: 100dvh; }

.masthead { display: flex; align-items: center; gap: 0.25rem; padding: 0.75rem 1.5rem; }
h1 { display: flex; align-items: center; gap: 0.5rem; margin: 0 auto 0 0; font-size: 1.5rem; }

main {
  display: grid;
  grid-template:
    "before stage after" minmax(22rem, 1fr)
    "before controls after" auto
    / 15.5rem minmax(0, 1fr) 21rem;
  gap: 0.25rem 1.25rem;
  width: 100%;
  max-width: 90rem;
  max-height: 62rem;
  margin: 0 auto;
  padding: 0 1.5rem 1.25rem;
}

.side { display: grid; align-content: start; gap: 1rem; padding-top: 0.75rem; }
.before { grid-area: before; }
.after { grid-area: after; }

/* The comb takes the room that's left, and never asks for more. */
.stage { grid-area: stage; position: relative; contain: size; }

.heading { display: grid; gap: 0.2rem; margin: 0; }
.heading > * { margin: 0; }
.heading h2 { font-size: 1.8rem; line-height: 1.1; }
.kicker { color: var(--primary-text); font-size: 0.75rem; font-weight: 700; letter-spacing: 0.09em; text-transform: uppercase; }
.note { color: var(--soft-ink); }
