.answer { width: min(64rem, 100vw - 2rem); max-width: none; }

ol {
  display: grid;
  grid-template-columns: repeat(auto-fit, minmax(min(14rem, 100%), 1fr));
  gap: 1.5rem 1rem;
  margin: 0;
  padding: 0;
  list-style: none;
}

li, figure { margin: 0; }
figure > svg { --numeral-scale: 1.25; display: block; width: 100%; height: 13.5rem; }

/* At this size the board's outline is too thin to find at a glance. */
figure :global(.outline) { stroke-width: 7; }
figure :global(.outline .shadow) { stroke-width: 12; }

figcaption {
  margin-top: 0.3rem;
  color: inherit;
  font-size: 0.85rem;
  font-weight: 600;
  text-align: center;
}
