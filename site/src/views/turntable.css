#wheel { display: block; width: min(100%, max(100dvh - 12.8rem, 24rem)); aspect-ratio: 1; user-select: none; -webkit-user-select: none; }
.zoom { transition: scale 0.3s; }

.platter { fill: #33261d; stroke: #62492f; stroke-width: 4; }
.groove { fill: none; stroke: #1f1712; }
.spoke { stroke: #33261d; stroke-width: 3; }
.studs { fill: none; stroke: #b98c38; stroke-width: 4.5; stroke-dasharray: 0 1; stroke-linecap: round; }
.inscription { fill: #a98a62; font: italic 38px var(--font-heading); text-anchor: middle; }
.bezel { fill: #120d0a; stroke: #b98c38; stroke-width: 3; }

.hub circle { fill: color-mix(in srgb, var(--stone) 62%, black); stroke: #dca73e; stroke-width: 5; }
.hub .beading { fill: none; stroke-width: 3.5; stroke-dasharray: 0 8.797; stroke-linecap: round; }
.hub text { fill: var(--shell); font: 50px var(--font-heading); text-anchor: middle; }
.hub .small { font: 20px var(--font-sans); }
.direction { fill: none; stroke: var(--gold); stroke-width: 3; stroke-linecap: round; stroke-linejoin: round; }

.strip { cursor: grab; touch-action: none; outline: none; transition: rotate 0.16s ease-out; animation: settle 0.3s; }
.edge { stroke: var(--clay-edge); stroke-width: 20; stroke-linejoin: round; }
.clay { stroke: var(--clay); stroke-width: 15; stroke-linejoin: round; }
.rims { fill: none; stroke: var(--clay-edge); stroke-width: 1.5; opacity: 0.5; }
.selected .edge { stroke: #fff6dc; stroke-width: 26; }
.strip:focus-visible .edge { stroke: var(--focus-blue); }
.mismatch { fill: #f29a85; stroke: #a62b1c; stroke-width: 3; stroke-dasharray: 9 6; }
.letter { fill: #6b3c19; font: 700 20px var(--font-sans); text-anchor: middle; }

@keyframes settle { from { opacity: 0; } }
