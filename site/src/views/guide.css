.guide { width: 40rem; }
h2 { font-size: 1.6rem; outline: none; }
strong { color: var(--gold); }
svg { display: block; width: min(100%, 14rem); margin: 0.5rem auto; }
rect { fill: none; stroke: var(--shell); stroke-width: 4; stroke-dasharray: 10 8; }
p, li { margin-top: 0.6rem; }
