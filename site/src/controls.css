.controls { grid-area: controls; display: grid; gap: 0.6rem; text-align: center; }
.controls p { margin: 0; }

/* There's room for an extra line, so that a long message doesn't move the comb. */
[role="status"] { display: grid; align-content: end; min-height: 3.9rem; line-height: 1.3; }
.news { font: 700 clamp(1rem, 1.5vw, 1.25rem)/1.2 var(--font-heading); }
.outlook { color: var(--soft-ink); }
.urgent { color: light-dark(#a52a14, #ffab98); font-weight: 600; }
.buttons { display: flex; flex-wrap: wrap; justify-content: center; gap: 0.5rem; }

/* Its width doesn't depend on its words, or going back would slide Start over under the finger. */
.hint { flex: 1 1 6rem; min-width: 0; max-width: 9.5rem; white-space: normal; }

/* Layout: compact. */
@media (max-width: 56rem), (max-width: 64rem) and ((orientation: portrait) or (max-height: 32rem)) {
  .controls { gap: 0; }

  [role="status"] {
    align-content: center;
    min-height: clamp(2.5rem, 100dvh - 44rem, 3.4rem);
    line-height: 1.2;
  }

  .news { font-size: 0.9rem; }
  .outlook { font-size: 0.8rem; }

  /* This leaves room on one line for "Back to September". */
  .buttons { gap: 0.35rem; }
  button { padding-inline: 0.55rem; }
}
