.stars { display: inline-flex; gap: 0.1em; color: #8a7563; }
.earned { color: var(--gold); animation: earn 0.5s ease-out; }
.earned :global(svg) { fill: currentColor; }

@keyframes earn { 40% { scale: 1.6; } }
