svg {
  --numeral-scale: 1.25;
  display: block;
  width: 100%;
  height: clamp(9rem, 100dvh - 30rem, 16rem);
}

.blank svg { --wax: var(--rim); --hollow: var(--paper); opacity: 0.4; }

p { min-height: 2lh; margin: 0.5rem 0 0; color: var(--soft-ink); text-align: center; }
.prospect { color: var(--ink); font-weight: 600; }

@media (hover: hover) { .by-finger { display: none; } }
@media (hover: none) { .by-mouse { display: none; } }

@media (max-width: 46rem), (orientation: portrait) and (max-width: 64rem) {
  svg { --numeral-scale: 1.6; height: min(28vw, 13rem); }
  p { min-height: 3lh; margin-top: 0.2rem; font-size: 0.72rem; line-height: 1.2; }
}
