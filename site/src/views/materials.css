.shading { position: absolute; width: 0; height: 0; }
.ground { fill: var(--clay); }
.grains { stroke: #b57c4d; stroke-width: 1.3; stroke-linecap: round; opacity: 0.55; }

.flat { display: block; max-width: 100%; }
.slab { stroke: #f1cda6; stroke-width: 1.5; }
.underside { fill: var(--clay-edge); }
.rims { stroke: var(--clay-edge); stroke-width: 2; stroke-linecap: round; opacity: 0.55; }

.shadow { fill: #000; opacity: 0.28; }
.stone { fill: var(--stone); }
.cap { fill: #dca73e; }
.engraving { --ink: color-mix(in srgb, var(--stone) 30%, white); --groove: var(--stone); }
