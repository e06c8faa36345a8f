.gallery { display: grid; gap: 1rem; max-width: 92rem; margin: auto; padding: 0.8rem 1.25rem 1.25rem; background: none; }
h1 { font-size: 1.6rem; }

.workroom { display: grid; grid-template-columns: 22rem minmax(0, 1fr) 16.5rem; gap: 1.25rem; align-items: start; }
.supplies { display: grid; gap: 0.75rem; }
