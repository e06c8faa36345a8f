.gallery {
  display: grid;
  grid-template-columns: minmax(0, 1fr);
  gap: 1rem;
  max-width: 92rem;
  margin: auto;
  padding: 0.8rem clamp(0.6rem, 2vw, 1.25rem) 1rem;
  background: none;
}
.exhibit { margin: 0; padding: 0; }

.workroom { display: grid; grid-template-columns: 22rem minmax(0, 1fr) 15.5rem; gap: 1rem; align-items: start; }
.supplies { display: grid; grid-template-columns: minmax(0, 1fr); gap: 0.75rem; }

@media (max-width: 70rem) {
  .workroom { grid-template-columns: 20rem minmax(0, 1fr); }
  .supplies { grid-row: span 2; }
}

@media (max-width: 48rem) {
  .workroom { grid-template-columns: minmax(0, 1fr); }
}
