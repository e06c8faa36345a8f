.panel { min-height: 7.2rem; }
.strips { display: flex; flex-wrap: wrap; gap: 0.6rem 0.8rem; }

.loose { position: relative; width: auto; padding: 0; cursor: grab; touch-action: none; animation: arrive 0.4s; }
.away { opacity: 0.3; }
.carried { position: fixed; z-index: 1; translate: -50% -50%; scale: 1.2; pointer-events: none; filter: drop-shadow(0 6px 8px #000a); }

.tag {
  position: absolute;
  top: -0.35rem;
  left: -0.35rem;
  width: 1.2rem;
  border: 1px solid var(--clay-edge);
  border-radius: 50%;
  background: var(--night);
  color: var(--shell);
  font: 700 0.68rem/1.1rem var(--font-sans);
  text-align: center;
}

@keyframes arrive { from { opacity: 0; } }
