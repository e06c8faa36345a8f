#sketchbook { margin-top: 0.35rem; padding-top: 0.6rem; border-top: 1px solid var(--rule); }
.heading { display: flex; gap: 0.3rem; align-items: center; }
.heading button { white-space: nowrap; }
.heading > :first-child { flex: 1; }

ul { margin: 0; padding: 0; list-style: none; }
li { display: grid; gap: 0.2rem; margin: 0.45rem 0 0; }
.verdict { font-size: 0.8rem; line-height: 1.2; color: var(--faint); }
.title { font-weight: 600; color: var(--shell); white-space: nowrap; }

/* A row runs into the notebook's margins, to give a long parade more room. */
.figures { position: relative; display: flex; margin-inline: -0.6rem; border-radius: 5px; background: #cfac86; }
.cell { flex: 1; min-width: 0; padding-block: 0.2rem; }
.cell :global(svg) { max-height: 1.8rem; }
.marked { border-radius: 4px; background: var(--shell); outline: 1px solid var(--night); outline-offset: -1px; box-shadow: 0 3px 0 var(--gold); }
#legend { margin-top: 0.45rem; font-size: 0.8rem; }

.struck .figures { background: #b3a797; }
.struck .figures::after { content: ""; position: absolute; inset: 55% 0 auto; border-top: 1px solid var(--night); }

/* A row is one picture, with its boxes and its line, so it keeps its own clay in any theme. */
@media (forced-colors: active) {
  .figures { forced-color-adjust: none; }
  .cell :global(svg) { background: none; }
}

/* Where the notebook has a column of its own, a long parade widens it. */
@media (width > 70rem) {
  .cell { min-width: min(1.25rem, 1.55vw); }
}
