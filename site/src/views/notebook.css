.panel { gap: 0.5rem; }
.caption:not(:first-child), .help { margin-top: 0.35rem; padding-top: 0.75rem; border-top: 1px solid var(--rule); }

.evidence { display: flex; gap: 0.7rem; align-items: center; min-height: 2.4rem; }
.evidence strong { font: 500 2rem/1 var(--font-heading); color: var(--shell); }
.settled :is(strong, .aside) { color: var(--gold); }

#tally { display: grid; grid-template-columns: repeat(auto-fill, minmax(6rem, 1fr)); gap: 0.35rem; margin: 0; padding: 0; }
li { display: flex; gap: 0.5rem; align-items: center; margin: 0; font-size: 0.9rem; color: var(--faint); }
.medal { width: 1.9rem; padding: 0.1rem 0.2rem; border-radius: 6px; background: #cfac86; }
.complete { color: var(--shell); }
.complete .medal { background: var(--shell); }
.surplus { color: var(--alarm); font-weight: 700; }
.surplus .medal { background: #f29a85; }

.help { display: grid; grid-template-columns: 1fr 1fr; gap: 0.5rem; }
