.carving { fill: currentColor; stroke-linecap: round; stroke-linejoin: round; }

/* Each figure has its own pigment, so that runs can be matched at a glance.
   Setting --ink and --groove draws it in one color instead. */
[data-figure="king"] { color: var(--ink, #22409c); }
[data-figure="drummer"] { color: var(--ink, #ad2318); }
[data-figure="goat"] { color: var(--ink, #2a1d17); }
[data-figure="crane"] { color: var(--ink, #086a5e); }
[data-figure="bearer"] { color: var(--ink, #76287f); }
[data-figure="lion"] { color: var(--ink, #8f4c05); }

.limb { fill: none; stroke: currentColor; stroke-width: 4.4; }
.stout { stroke-width: 5.6; }
.slim { stroke-width: 3.6; }
.thin { stroke-width: 2.4; }
.cut { fill: none; stroke: var(--groove, #f3d9b4); stroke-width: 1.4; }
.gold { fill: var(--ink, #f5bd3c); stroke: currentColor; stroke-width: 1.3; }

.portrait { display: block; width: 100%; }

/* A high-contrast theme keeps a figure's pigment but not the clay behind it, so it brings its own. */
@media (forced-colors: active) {
  .portrait { border-radius: 4px; background: var(--shell); forced-color-adjust: none; }
}

/* On the march, each moving part swings about its joint. */
.leg, .staff, .beater, .head, .jar, .tail { transform-box: fill-box; }
.leg { transform-origin: 50% 0; --swing: 17deg; }
.leg.other { --swing: -17deg; }
.staff { transform-origin: 0 32%; --swing: 5deg; }
.beater { transform-origin: 0 100%; --swing: 22deg; }
.head { transform-origin: 50% 100%; --swing: 5deg; }
.jar { transform-origin: 50% 100%; --swing: 4deg; }
.tail { transform-origin: 100% 100%; --swing: 12deg; }

:global(.marching) .carving { animation: bob 0.2s ease-in-out infinite alternate; }
:global(.marching) :is(.leg, .staff, .beater, .head, .jar, .tail) {
  animation: swing 0.4s ease-in-out infinite alternate;
}

@keyframes bob { to { translate: 0 -1.5px; } }
@keyframes swing {
  from { rotate: calc(-1 * var(--swing)); }
  to { rotate: var(--swing); }
}
