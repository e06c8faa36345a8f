.gallery {
  display: grid;
  grid-template-columns: minmax(0, 1fr);
  gap: 1rem;
  align-content: start;
  max-width: 92rem;
  margin: auto;
  padding: 0.8rem clamp(0.6rem, 2vw, 1.25rem) 1rem;
  background: none;
}
.exhibit { margin: 0; padding: 0; }

/* The bench has the top of its column, so that a laptop shows the newest strip under it. */
.workroom {
  display: grid;
  grid-template:
    "supplies table label" auto
    "supplies table notes" 1fr
    / 22rem minmax(0, 1fr) minmax(15.5rem, min-content);
  gap: 0.75rem 1rem;
  align-items: start;
}
.label { grid-area: label; }
.supplies { grid-area: supplies; display: grid; grid-template-columns: minmax(0, 1fr); gap: 0.75rem; }
.table { grid-area: table; }
.notes { grid-area: notes; }

@media (max-width: 70rem) {
  .workroom {
    grid-template:
      "label table" auto
      "supplies table" 1fr
      "supplies notes" auto
      / 20rem minmax(0, 1fr);
  }
}

@media (max-width: 48rem) {
  .workroom { grid-template: "label" "supplies" "table" "notes" / minmax(0, 1fr); }
}
