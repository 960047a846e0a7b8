.controls { grid-area: controls; display: grid; gap: 0.6rem; text-align: center; }
.controls p { margin: 0; }
.news { font: 700 1.2rem var(--font-heading); }
.outlook { color: var(--soft-ink); }
.urgent { color: light-dark(#a52a14, #ffab98); font-weight: 600; }
.buttons { display: flex; justify-content: center; gap: 0.5rem; }
