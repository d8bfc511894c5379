svg { display: block; width: 100%; border-radius: 14px; }

.vault, .tile { transition: fill 1s linear; }
.course { fill: #140805; stroke: #140805; stroke-opacity: 0.5; stroke-width: 2; }
.joints { fill: none; stroke: #140805; stroke-opacity: 0.3; stroke-width: 22; }
.tile { stroke: #24120b; stroke-opacity: 0.6; stroke-width: 2; }
.chill { transition: opacity 1s linear; }
.arch-mortar { fill: none; stroke: #33231c; stroke-width: 38; }
.arch-stones { fill: none; stroke: #a9795a; stroke-width: 32; stroke-dasharray: 29.6 3; }

/* Scaling about the vanishing point slides a thing along its lane. */
.baking, .paddle, .leaving { transform-origin: 320px -60px; }
.baking { transform: scale(var(--reach)); animation: arrive 0.3s ease-out; }
.paddle, .leaving { transform: scale(1.5); }
.paddle { fill: #dcb47a; stroke: #b98c52; stroke-width: 5; stroke-linejoin: round; animation: stroke 0.7s ease-out; }
.leaving { animation: leave 0.7s ease-out; }

@keyframes arrive { from { transform: scale(1.5); } }
@keyframes stroke { 43%, 50% { transform: scale(var(--reach)); } }
@keyframes leave { 0%, 50% { transform: scale(var(--reach)); } }

.flame { scale: var(--blaze); transition: scale 1s linear; animation: flicker 0.7s ease-in-out infinite alternate; }
.logs { fill: none; stroke: #2e1a10; stroke-width: 22; stroke-linecap: round; }

@keyframes flicker {
  from { transform: scale(1, 0.86) skewX(5deg); }
  to { transform: scale(0.92, 1.05) skewX(-5deg); }
}
