.ending {
  position: absolute;
  z-index: 1;
  inset: 50% auto auto 50%;
  translate: -50% -50%;
  display: grid;
  justify-items: center;
  gap: 0.7rem;
  width: min(21rem, 92%);
  padding: 1.25rem 1.5rem;
  box-shadow: 0 18px 50px -8px #1c0e00aa;
  outline: none;
  text-align: center;
}

.awards {
  display: flex;
  align-items: start;
  gap: 0.25rem;
  margin-top: -4rem;
  filter: drop-shadow(0 3px 3px #1c0e0066);
}

.awards > :global(svg) { width: 5.5rem; }

.ending h2 { margin: 0; font-size: 1.7rem; line-height: 1.1; }
p { margin: 0; }
.remark { display: grid; align-items: center; }
.remark > p { grid-area: 1 / 1; }
.covered { visibility: hidden; }
[role="alert"] { color: light-dark(#a52a14, #ffab98); }
.hints { white-space: nowrap; }
.row { justify-content: center; }

/* These reach into the card's padding, so that they fit on one line. */
.asides { gap: 0; margin-inline: -1.4rem; }
.asides :global(button) { padding-inline: 0.4rem; }

/* Layout: small card. It keeps clear of the calendar and the notice. */
@media (max-width: 56rem) and (max-height: 56rem), (max-width: 64rem) and (max-height: 32rem) {
  .ending { gap: 0.4rem; padding-block: 0.75rem 0.4rem; }
  .ending h2 { font-size: 1.5rem; }
  .awards { margin-top: -2rem; }
  .awards > :global(svg) { width: 2.6rem; }
  .remark { font-size: 0.875rem; line-height: 1.3; }
}

@media (prefers-reduced-motion: no-preference) {
  .ending { animation: settle 0.45s ease-out; }
  .awards > :global(svg) { animation: pin 0.8s cubic-bezier(0.3, 1.7, 0.5, 1); }
}

@keyframes settle { from { opacity: 0; scale: 0.9; } }
@keyframes pin { from { scale: 0; rotate: -40deg; } }
