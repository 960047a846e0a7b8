svg {
  --numeral-scale: 1.25;
  display: block;
  width: 100%;
  height: clamp(9rem, 100dvh - 30rem, 16rem);
}

.blank svg { --wax: var(--rim); --hollow: var(--paper); opacity: 0.4; }

p { min-height: 2lh; margin: 0.5rem 0 0; color: var(--soft-ink); text-align: center; }
.prospect { color: var(--ink); font-weight: 600; }

@media (hover: hover) { .by-finger { display: none; } }
@media (hover: none) { .by-mouse { display: none; } }

/* Layout: compact. */
@media (max-width: 56rem), (max-width: 64rem) and ((orientation: portrait) or (max-height: 32rem)) {
  /* The words go beside the picture, to save height. */
  .forecast {
    display: grid;
    grid-template: "picture title" auto "picture words" 1fr / 8fr 7fr;
    gap: 0 0.25rem;
  }

  .forecast > h2 { grid-area: title; font-size: 0.85rem; line-height: 1.1; }
  svg { --numeral-scale: 1.6; grid-area: picture; align-self: center; height: min(28vmin, 13rem); }
  p { grid-area: words; margin: 0; font-size: 0.72rem; line-height: 1.15; }
}
