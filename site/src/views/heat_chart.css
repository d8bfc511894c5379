.chart { min-width: 0; }
h2 { display: flex; align-items: baseline; justify-content: space-between; }
h2 small { color: var(--dim); font: 0.8rem var(--font-sans); }
.chart > svg { display: block; width: 100%; overflow: visible; }
text { fill: var(--dim); font-size: 10px; }
.recipe { fill: var(--cream); font: italic 11px var(--font-heading); }

.band-baguette { fill: #8c3d16; }
.band-loaf { fill: #6e371d; }
.band-bun { fill: #523222; }
.band-custard { fill: #3d2e28; }

.hour { stroke: #fff; opacity: 0.1; }
polyline { fill: none; stroke: var(--gold); stroke-width: 2.5; stroke-linejoin: round; }
.coming { stroke-width: 1.5; stroke-dasharray: 3 4; opacity: 0.8; }
.now { fill: var(--gold); stroke: var(--soot); stroke-width: 1.5; }
.due { fill: var(--cream); }
.crowd { fill: none; stroke: var(--frost); stroke-width: 1.5; }
.crowd-key { margin-left: 4px; color: var(--frost); }
