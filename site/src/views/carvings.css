.carving { fill: currentColor; stroke-linecap: round; stroke-linejoin: round; }

/* Each figure has its own pigment, so that runs can be matched at a glance.
   Setting --ink and --groove draws it in one color instead. */
[data-figure="king"] { color: var(--ink, #22409c); }
[data-figure="drummer"] { color: var(--ink, #ad2318); }
[data-figure="goat"] { color: var(--ink, #2a1d17); }
[data-figure="crane"] { color: var(--ink, #086a5e); }
[data-figure="bearer"] { color: var(--ink, #76287f); }
[data-figure="lion"] { color: var(--ink, #8f4c05); }

.limb { fill: none; stroke: currentColor; stroke-width: 4.4; }
.stout { stroke-width: 5.6; }
.slim { stroke-width: 3.6; }
.thin { stroke-width: 2.4; }
.cut { fill: none; stroke: var(--groove, #f3d9b4); stroke-width: 1.4; }
.gold { fill: var(--ink, #f5bd3c); stroke: currentColor; stroke-width: 1.3; }

.portrait { display: block; width: 100%; }
