header { display: grid; grid-template-columns: auto 1fr auto; gap: 0.5rem 1rem; align-items: center; }
h1 { font-size: clamp(1.15rem, 5.4vw, 1.7rem); white-space: nowrap; }
em { color: var(--gold); }
nav { justify-self: center; }
.extras { display: flex; }

@media (max-width: 76rem) {
  header { grid-template-columns: 1fr auto; column-gap: 0; }
  nav { grid-area: 2 / 1 / auto / -1; justify-self: stretch; }
}
