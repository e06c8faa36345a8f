.lump { display: grid; grid-template-columns: 1fr auto; gap: 0.3rem; align-items: baseline; }
.lump p { font-size: 0.85rem; color: var(--faint); }
.lump strong { font: 600 1.35rem/1 var(--font-heading); color: var(--clay); }

.pellets { grid-column: 1 / -1; display: flex; gap: 2px; align-items: center; height: 1rem; }
.pellet {
  flex: 1;
  min-width: 0;
  max-height: 1rem;
  aspect-ratio: 0.8;
  border-radius: 48% 52% 45% 55%;
  background: radial-gradient(circle at 35% 30%, #dba674, var(--clay-edge));
  transition: opacity 0.5s, scale 0.5s, translate 0.2s;
}
.pellet.wanted { background: radial-gradient(circle at 35% 30%, #fff1c9, var(--gold)); translate: 0 -2px; }
.pellet.spent { opacity: 0.25; scale: 0.4; }

.board { width: 100%; height: 6.4rem; padding: 0.3rem; border-radius: 10px; background: var(--night); }
.promised { opacity: 0.6; }
.unknown { font: 42px var(--font-heading); text-anchor: middle; fill: var(--clay-edge); }

.starts, .lengths { display: grid; gap: 0.4rem; }
.tiles { display: flex; gap: 0.4rem; }

.order { display: flex; flex-wrap: wrap; gap: 0.5rem; align-items: end; }
.segmented button { min-width: 2rem; padding-inline: 0; }
.primary { flex: 1; padding-inline: 0.5rem; white-space: nowrap; }
.waiting { opacity: 0.6; cursor: progress; }

#sketch-forecast { margin-top: -0.3rem; text-align: end; }
#sketch-forecast:empty { position: absolute; }
#sketch-forecast strong { color: var(--shell); }
#sketch-forecast.decisive, #sketch-forecast.decisive strong { color: var(--gold); }

@media (forced-colors: active) {
  .pellet { background: CanvasText; }
  .pellet.wanted { background: Highlight; }
  .pellet.spent { border: 1px solid CanvasText; background: none; opacity: 1; scale: none; }
  .promised { opacity: 1; }
}
