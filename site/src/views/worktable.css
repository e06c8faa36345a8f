.worktable { display: grid; gap: 0.3rem; justify-items: center; }
#advice { display: grid; align-items: center; min-height: 2.6rem; line-height: 1.3; text-align: center; color: var(--shell); }
#advice.problem { color: var(--alarm); }
.tools { display: flex; flex-wrap: wrap; gap: 0.4rem; justify-content: center; }

/* Here a sketch narrows this column from the right, so Undo keeps to its left edge. */
@media (width > 70rem) {
  .tools { display: grid; grid-template-columns: 1fr repeat(3, auto) 1fr; justify-self: stretch; place-items: start; }
  .tools .primary { white-space: normal; }
}
