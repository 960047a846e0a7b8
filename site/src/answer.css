.answer { width: min(64rem, 100vw - 2rem); max-width: none; }

ol {
  display: grid;
  grid-template-columns: repeat(auto-fit, minmax(min(14rem, 100%), 1fr));
  gap: 1.5rem 1rem;
  margin: 0;
  padding: 0;
  list-style: none;
}

li, figure { margin: 0; }
figure > svg { --numeral-scale: 1.25; display: block; width: 100%; height: 13.5rem; }

figcaption {
  margin-top: 0.3rem;
  color: inherit;
  font-size: 0.9rem;
  font-weight: 600;
  text-align: center;
  text-wrap: balance;
}
