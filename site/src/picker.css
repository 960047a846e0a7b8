.picker { width: min(58rem, 100vw - 2rem); max-width: none; }

ol {
  display: grid;
  grid-template-columns: repeat(auto-fill, minmax(min(8.25rem, 28%), 1fr));
  gap: 0.5rem;
  margin: 0;
  padding: 0;
  list-style: none;
}

li { display: grid; margin: 0; }

.chapter {
  display: grid;
  align-content: start;
  gap: 0.4rem;
  padding: 0.6rem 0.3rem;
  border-radius: 0.8rem;
  color: inherit;
  font-size: 0.85rem;
  font-weight: 600;
  line-height: 1.2;
  text-align: center;
  text-decoration: none;
}

.chapter:hover, .chapter[aria-current] { background: var(--wash); }
.chapter[aria-current] { box-shadow: inset 0 0 0 2px var(--rim); }
.chapter > svg:first-child { width: 100%; height: 6rem; }

/* These have a line of their own, since gold is lost among a comb's clover. */
.awards { display: flex; align-items: start; justify-content: center; gap: 0.2rem; }
.awards:empty { display: none; }
.awards > :global(svg) { width: 1.9rem; }

.extras {
  display: grid;
  grid-template-columns: repeat(auto-fit, minmax(15rem, 1fr));
  gap: 0.75rem;
}

section { padding: 0.9rem; border-radius: 0.8rem; background: var(--wash); }
h3 { margin: 0; font: 700 1.15rem var(--font-heading); }
p { margin: 0.15rem 0 0.7rem; color: var(--soft-ink); }
