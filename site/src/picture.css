.rim { fill: var(--rim); stroke: var(--rim); stroke-width: 15; stroke-linejoin: round; }
.wax { fill: var(--wax); stroke: var(--wax); stroke-width: 5; stroke-linejoin: round; }
.hollows { fill: var(--hollow); }
.throne { fill: #fbe9bd; }

.flat { fill: var(--honey); }
.links { fill: none; stroke: var(--honey-deep); stroke-width: 30; }

/* An edge of honey parts each number and emblem from the track that runs under it. */
.marks { stroke: var(--honey); stroke-width: 3; stroke-linejoin: round; paint-order: stroke; }
.numeral { scale: var(--numeral-scale, 1); }
.seal { fill: none; stroke: none; }

.size {
  fill: var(--honey-ink);
  font: 700 19px var(--font-sans);
  text-anchor: middle;
  stroke-width: 6;
}

.fits .seal { fill: #fffaf0; stroke: #33200d; stroke-width: 2; }
.fits .size { fill: #33200d; stroke: none; font-size: 17px; translate: 0 -0.5px; }

.outline { fill: none; stroke: #fff; stroke-width: 4; stroke-linecap: round; }
.outline .shadow { stroke: #33200d; stroke-width: 7; }
.dashed { stroke: #7fe3ff; stroke-dasharray: 3 7; }
.dashed .shadow { stroke-dasharray: none; }

/* A track is wider and fainter than an arrow, so that bright and idle arrows still differ. */
.lane { fill: none; stroke: #fffaf0; stroke-width: 9; stroke-linejoin: round; opacity: 0.5; }
.lane .shadow { stroke: #38200b; stroke-width: 11.4; }
.end { fill: #38200b; stroke: #fffaf0; stroke-width: 2.4; }

.arrow {
  fill: #fffaf0;
  stroke: #38200b;
  stroke-width: 0.8;
  stroke-linejoin: round;
  transition: opacity 0.15s;
}

.idle { opacity: 0.3; }

@media (prefers-reduced-motion: no-preference) {
  .fits .seal { animation: beckon 1.6s ease-in-out infinite; }
  .dashed { animation: march 0.7s linear infinite; }
  .gate { animation: arrive 0.4s ease-out; }
  :global([aria-busy="true"]) .gate { animation: none; }
}

@keyframes beckon { 50% { scale: 1.14; } }
@keyframes arrive { from { opacity: 0; } }
@keyframes march { to { stroke-dashoffset: -10; } }
