.story { display: grid; gap: 12px; text-align: center; }
.plate { padding: 6px 24% 14px; border-radius: 12px; background: radial-gradient(closest-side at 50% 58%, #7a5335, #0000); }
p, dl, dd, figure { margin: 0; }
dl { display: flex; justify-content: space-evenly; }
dt, .aim, figcaption { color: var(--dim); font-size: 0.82rem; }
.figure { color: var(--good); font: 700 1.4rem/1.2 var(--font-heading); }
.off .figure { color: var(--bad); }

svg { display: block; width: 100%; height: 110px; margin-bottom: 4px; border-radius: 6px 6px 0 0; background: #0004; shape-rendering: crispEdges; }
rect { fill: var(--gold); }
.cool { fill: var(--frost); }
.baking { fill: #e2661f; }
polyline { fill: none; stroke-width: 2.5; shape-rendering: auto; vector-effect: non-scaling-stroke; }
.rise-line { stroke: var(--good); }
.color-line { stroke: var(--cream); }
.legend { display: flex; gap: 16px; justify-content: center; font-size: 0.82rem; }
.heat-key { color: #f5904f; }
.rise-key { color: var(--good); }
.heat-key::before { content: "▮ "; }
.rise-key::before, .color-key::before { content: "━ "; }
figcaption { text-wrap: balance; }
