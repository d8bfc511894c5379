.paints { position: absolute; width: 0; height: 0; }
.picture { display: block; width: 100%; overflow: visible; }
.bread { transition: fill 0.8s linear, transform 0.8s linear; }
.shadow { fill: #000; opacity: 0.3; }

.score, .flour, .sugar, .flutes, .blisters { fill: none; stroke-linecap: round; }
.score { stroke: #fdf0cd; }
.flour { stroke: #fff; stroke-width: 2; opacity: 0.45; }
.sugar { stroke: #fffaf0; stroke-width: 2.6; }
.flutes { stroke: #3c1500; stroke-width: 1.4; opacity: 0.25; }
.blisters { stroke: #5d2a0c; stroke-width: 4; }
