.cabinet { display: grid; grid-template-columns: repeat(6, auto); gap: 0.15rem; margin: 0; border: 0; box-shadow: none; }
.cabinet :global([role="tab"]) {
  min-width: 0;
  height: auto;
  margin: 0;
  padding: 0.3rem 0.55rem;
  border: 1px solid transparent;
  border-radius: 10px;
  box-shadow: none;
}
.cabinet :global([aria-selected="true"]) { border-color: #8a6a2e; background: var(--panel); }

.specimen { display: grid; grid-template-columns: 1.45rem auto; gap: 0 0.45rem; align-items: center; text-align: start; }
.specimen svg { grid-row: span 2; width: 1.45rem; height: auto; }
.stone-name { font-size: 0.8rem; text-transform: capitalize; }
.stars { font-size: 0.8rem; line-height: 1; color: var(--faint); }
.won { color: var(--gold); }

@media (max-width: 48rem) {
  .cabinet :global([role="tab"]) { padding-inline: 0; }
  .specimen { grid-template-columns: auto; gap: 0.2rem; justify-items: center; }
  .stone-name { display: none; }
}

@media (forced-colors: active) {
  .cabinet :global([aria-selected="true"]) { border-color: Highlight; background: Highlight; color: HighlightText; }
  .cabinet :global([aria-selected="true"]:focus-visible) { outline-color: HighlightText; outline-offset: -4px; }
  .stars, .won { color: inherit; }
}
