.stage { position: relative; overflow: hidden; width: 100%; border: 1px solid var(--rule); border-radius: 16px; }
.stage > svg { display: block; width: 100%; height: clamp(17rem, 34vw, 31rem); }
button { position: absolute; top: 0.6rem; right: 0.6rem; }

.fading { opacity: 0; animation: fade 2s ease-in; }

@keyframes fade { from { opacity: 1; } }
