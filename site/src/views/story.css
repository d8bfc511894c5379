.story { display: grid; gap: 12px; text-align: center; }
.plate { padding: 6px 24% 14px; border-radius: 12px; background: radial-gradient(closest-side at 50% 58%, #7a5335, #0000); }
p, dl, dd, figure { margin: 0; }
dl { display: grid; grid-auto-columns: 1fr; grid-auto-flow: column; gap: 12px; }
dt, .aim, figcaption { color: var(--dim); font-size: 0.82rem; }
.aim span { white-space: nowrap; }
.figure { color: var(--good); font: 700 1.4rem/1.2 var(--font-heading); }
.off .figure { color: var(--bad); }

.history { display: block; width: 100%; margin-bottom: 4px; shape-rendering: crispEdges; }
.plot { fill: #0004; }
.grid { stroke: #fff3; }
text { fill: var(--dim); font-size: 11px; }
.heat-label { fill: #f5904f; }
rect { fill: var(--gold); }
.cool { fill: var(--frost); }
.baking { fill: #e2661f; }
polyline { fill: none; stroke-width: 2.5; shape-rendering: auto; vector-effect: non-scaling-stroke; }
.rise-line { stroke: var(--good); }
.color-line { stroke: var(--cream); }
.legend { display: flex; gap: 16px; justify-content: center; font-size: 0.82rem; }
.heat-key { color: #f5904f; }
.rise-key { color: var(--good); }
.heat-key::before { content: "▮ "; }
.rise-key::before, .color-key::before { content: "━ "; }
figcaption { text-wrap: balance; }

@media (max-width: 640px) {
  .aim span { display: block; }
}
