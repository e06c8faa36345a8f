.sun { fill: #fff8dd; transition: translate 4s ease-out; }
.sun.set { translate: 0 110px; }
.birds { fill: none; stroke: #5a5478; stroke-width: 1.2; stroke-linecap: round; }
.hills { fill: #e9b08e; }
.brick { fill: #c9835e; }
.stairs { fill: #e6ad7f; }
.courses { stroke: #a9654a; stroke-width: 2; }
.niches { stroke: #b67251; stroke-width: 13; stroke-dasharray: 3 9; }
.palm { fill: #7d7f5a; }
.wall { fill: #f8dfb4; }
.road { fill: #b97a48; }
.glaze { stroke: #27408c; stroke-width: 18; }
.rosettes { stroke: var(--gold); stroke-width: 8; stroke-dasharray: 0 24; stroke-linecap: round; }

.darkness { fill: #0b102b; opacity: 0.86; transition: opacity 2s; }
.darkness.lifted { opacity: 0; }
