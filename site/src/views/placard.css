.placard { display: grid; gap: 0.15rem; padding-left: 0.85rem; border-left: 4px solid var(--stone); }
h2 { font-size: 1.5rem; line-height: 1.15; }
