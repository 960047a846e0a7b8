.notice {
  margin: 0 auto 0 0;
  padding: 0.2rem 0.6rem;
  border: 1px solid light-dark(#a52a14, #ffab98);
  font-size: 0.85rem;
  line-height: 1.15;
}
