.notice { margin: 0 auto 0 0; padding: 0.2rem 0.6rem; font-size: 0.85rem; line-height: 1.15; }
