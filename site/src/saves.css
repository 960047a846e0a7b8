/* The negative margin lets it take two lines without making the top of the page any taller. */
.notice {
  margin: -0.25rem auto -0.25rem 0;
  padding: 0.1rem 0.6rem;
  border: 1px solid light-dark(#a52a14, #ffab98);
  font-size: 0.85rem;
  line-height: 1.15;
}
