#finale { display: grid; grid-template-columns: minmax(0, 1fr); gap: 1rem; outline: none; }
.verdict { display: grid; grid-template-columns: minmax(0, 1fr); gap: 0.6rem; justify-items: center; text-align: center; }
h2 { font-size: 1.9rem; line-height: 1.1; }
.onward { display: flex; flex-wrap: wrap; gap: 0.5rem; justify-content: center; margin-top: 0.4rem; }
