.meadow { position: absolute; inset: auto 0 0; z-index: -1; width: 100%; height: max(15vw, 9rem); }

.far { fill: light-dark(#f0e5ac, #2b2a1c); }
.middle { fill: light-dark(#e2e1a1, #292f1d); }
.near { fill: light-dark(#c8d489, #25351f); }

.stool { fill: none; stroke: light-dark(#a97942, #5c4226); stroke-width: 4; stroke-linecap: round; }

.straw {
  fill: light-dark(#eec46c, #8a6a30);
  stroke: light-dark(#c99842, #5c4226);
  stroke-width: 1.5;
}

.door { fill: light-dark(#6b4420, #ffd166); }

.stem { fill: none; stroke: light-dark(#8fae5a, #43602f); stroke-width: 2; }
.flower { fill: light-dark(#8fae5a, #43602f); scale: 0.45; transition: fill 1s, scale 1s; }
.in-flower .flower { fill: var(--honey-deep); scale: 1.15; }

/* Layout: side by side. The words and buttons lie over the hives. */
@media (min-width: 40rem) and (max-width: 64rem) and (max-height: 32rem),
  (46rem < width <= 56rem) and (orientation: landscape) {
  .meadow { opacity: 0.35; }
}
