/* The stripe in the background is the shelf that the jars stand on. */
ul {
  --jar-height: 6rem;
  container-type: inline-size;
  display: flex;
  justify-content: space-evenly;
  margin: 0;
  padding: 0;
  list-style: none;
  background: linear-gradient(#c98d4b 60%, #96602b 0) 0 var(--jar-height) / 100% 0.5rem no-repeat;
}

li {
  display: grid;
  flex: 0 1 6rem;
  grid-template-columns: minmax(0, 1fr);
  justify-items: center;
  min-width: 0;
  margin: 0;
  line-height: 1.25;
}

strong { margin-top: 0.9rem; font-size: min(0.9rem, 4.6cqi); white-space: nowrap; }
small { color: var(--soft-ink); font-size: min(0.75rem, 4.2cqi); white-space: nowrap; }

.jar { max-width: 94%; height: var(--jar-height); overflow: visible; }

.glass, .mouth {
  fill: light-dark(#eef5f2, #ffffff1c);
  stroke: light-dark(#8fa39c, #9a9388);
  stroke-width: 2;
}

.mouth { fill: light-dark(#eef5f2, #4a4238); }
.gleam { stroke: #fff; stroke-width: 3; stroke-linecap: round; opacity: 0.55; }

.contents {
  fill: var(--honey);
  scale: 1 0;
  transform-origin: 40px 99.5px;
  transition: scale 0.6s ease-out;
}

.lid { fill: #d9543f; opacity: 0; translate: 0 -14px; transition: opacity 0.2s, translate 0.2s; }
.string { fill: none; stroke: #fbe9bd; stroke-width: 2; }

.label { fill: var(--honey); stroke: var(--honey-deep); stroke-width: 1.5; transition: fill 0.6s; }
.emblem { fill: var(--honey-ink); opacity: 0.7; }
text { fill: var(--honey-ink); font: 700 21px var(--font-sans); text-anchor: middle; }

.filled .contents { scale: 1 1; transition-delay: 0.45s; }
.filled .lid { opacity: 1; translate: 0 0; transition-delay: 1s; }
.filled .label { fill: #fffaf0; }
.filled .emblem { fill: var(--honey-deep); opacity: 1; }
.filled text { fill: #33200d; }

/* Layout: compact. */
@media (max-width: 56rem), (max-width: 64rem) and ((orientation: portrait) or (max-height: 32rem)) {
  .orders { display: grid; grid-template-rows: auto 1fr; align-items: center; }
  ul { --jar-height: min(13vmin, 6rem); }

  strong {
    font-size: min(0.85rem, 7cqi);
    text-align: center;
    white-space: normal;
    word-spacing: 100vw;
  }

  small { display: none; }
}
