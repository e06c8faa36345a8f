.place { outline: none; }
.place[role="button"] { cursor: pointer; }

.inlay { fill: var(--shell); stroke-width: 4; transition: fill 0.2s; }
.blank .inlay { fill: #45362b; }
.clash .inlay { fill: #a62b1c; }
.penciled .inlay { fill: #b9b2a4; stroke: var(--shell); stroke-dasharray: 8 7; }
.place[role="button"]:hover .inlay { stroke: var(--gold); }
.place:focus-visible .inlay { stroke: var(--focus-blue); stroke-width: 6; }

.cross { stroke: var(--shell); stroke-width: 7; stroke-linecap: round; }
.unknown { fill: #9b846c; font: 42px var(--font-heading); text-anchor: middle; }

.choices { display: flex; gap: 0.4rem; margin-top: 0.8rem; }
.choices .figure-tile { background: var(--shell); }
.choices .used-up { background: #a08a73; }
