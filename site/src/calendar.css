ol { display: grid; gap: 2px; margin: 0; padding: 0; list-style: none; }

li {
  --token-size: 2.1rem;
  display: flex;
  align-items: center;
  gap: 0.6rem;
  min-height: 2.85rem;
  margin: 0;
  padding: 0 0.6rem;
  border-radius: 0.6rem;
  transition: background-color 0.4s, box-shadow 0.4s;
}

li[aria-current] {
  background-color: color-mix(in srgb, var(--honey) 24%, transparent);
  box-shadow: inset 0 0 0 2px var(--honey-deep);
}

.month { width: 2.2rem; font: 700 1.05rem var(--font-heading); }
.detail { display: grid; line-height: 1.2; }
.blossom { font-weight: 600; }
small { display: flex; align-items: center; gap: 0.25rem; color: var(--soft-ink); }
li[aria-current] small { color: inherit; }

.par { margin: 0.5rem 0 0; color: var(--soft-ink); font-size: 0.8rem; text-align: center; }

.past { color: var(--soft-ink); }
.past .blossom { font-weight: 400; }
.past :global(.token) { opacity: 0.4; scale: 0.75; }

/* Layout: compact. */
@media (max-width: 56rem), (max-width: 64rem) and ((orientation: portrait) or (max-height: 32rem)) {
  ol { grid-auto-flow: column; grid-auto-columns: minmax(0, 1fr); }
  
  li {
    --token-size: 1.5rem;
    flex-direction: column;
    gap: 0;
    min-height: 0;
    padding: 0.15rem 0;
  }

  .month { width: auto; font-size: 0.8rem; line-height: 1.1; }
  .par { margin-top: 0.1rem; font-size: 0.75rem; line-height: 1.1; }

  /* The words are still there for a screen reader. */
  h2, .detail {
    position: absolute;
    width: 1px;
    overflow: hidden;
    clip-path: inset(50%);
    white-space: nowrap;
  }
}
