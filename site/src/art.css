.definitions { position: absolute; width: 0; height: 0; }

.light-stop { stop-color: var(--honey-light); }
.base-stop { stop-color: var(--honey); }
.deep-stop { stop-color: var(--honey-deep); }

.clover > .glaze { fill: url(#glaze-clover); }
.lime > .glaze { fill: url(#glaze-lime); }
.heather > .glaze { fill: url(#glaze-heather); }

.shine { fill: none; stroke: #fff; stroke-width: 2.4; stroke-linecap: round; opacity: 0.55; }
.emblem { fill: color-mix(in srgb, var(--honey-ink) 60%, var(--honey)); }
.token { flex: none; width: var(--token-size, 2rem); height: var(--token-size, 2rem); }

.body { fill: #ffc93c; stroke: #33200d; stroke-width: 1.2; }
.stripes { fill: none; stroke: #33200d; stroke-width: 2.6; }
.head { fill: #33200d; }
.wings { fill: #fff; fill-opacity: 0.8; stroke: #33200d; stroke-width: 0.7; }
.crown { fill: #e59a14; stroke: #33200d; stroke-width: 1; stroke-linejoin: round; }

.prize.gold, .star.gold { fill: #f2b21b; --ribbons: #c7820c; }
.prize.blue, .star.blue { fill: #4c86d0; --ribbons: #2f5fa3; }
.star { stroke: var(--ribbons); stroke-width: 3; stroke-linejoin: round; }
.ribbons { fill: var(--ribbons); }
.face { fill: #fffaf0; stroke: var(--ribbons); stroke-width: 1.5; }

@media (prefers-reduced-motion: no-preference) {
  :global([aria-busy="true"]) .wings { animation: buzz 70ms infinite alternate; }
}

@keyframes buzz { to { scale: 1 0.6; } }
