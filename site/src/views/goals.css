ul { display: grid; gap: 0.25rem 1.4rem; margin: 0; padding: 0; list-style: none; font-size: 0.9rem; }
ul.final { display: flex; flex-wrap: wrap; justify-content: center; }
li { display: flex; gap: 0.5rem; align-items: center; margin: 0; }

.star { display: flex; color: var(--gold); }
.earned :global(svg) { fill: currentColor; }
.missed, .missed .star { color: var(--faint); text-decoration: line-through; }
