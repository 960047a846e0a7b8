.help { width: min(50rem, 100vw - 2rem); max-width: none; }

ol {
  display: grid;
  grid-template-columns: repeat(auto-fit, minmax(12rem, 1fr));
  gap: 1.25rem;
  margin: 0;
  padding: 0;
  list-style: none;
}

li { margin: 0; text-align: center; }
li svg { width: 100%; height: 12rem; overflow: visible; }
li p { margin: 0.2rem 0 0; color: var(--soft-ink); }
h3 { margin: 0.4rem 0 0; font: 700 1.15rem var(--font-heading); }

.help > p { margin-top: 1rem; padding: 0.9rem; border-radius: 0.8rem; background: var(--wash); }

.keys { color: var(--soft-ink); }
.keys :global(dl) { display: flex; flex-wrap: wrap; gap: 0.4rem 1.5rem; margin-top: 0.4rem; }

@media (hover: none) { .keys { display: none; } }
