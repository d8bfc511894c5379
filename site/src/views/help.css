.help { display: grid; gap: 12px; }
h2 { outline: none; }
ol, li { margin: 0; }
ol { display: grid; gap: 4px; }
strong { color: var(--gold); }
p { margin: 0; color: var(--dim); font-size: 0.85rem; }

.recipes { display: grid; grid-template-columns: repeat(auto-fit, minmax(9rem, 1fr)); gap: 8px; }
article { padding: 6px 6px 10px; border-radius: var(--radius); background: #ffffff0d; text-align: center; }
.sample { width: 90px; margin: auto; }
h3 { margin: 2px 0; font: 700 0.95rem var(--font-heading); }

.keys { display: block; columns: 15rem; column-gap: 40px; margin: 0; font-size: 0.85rem; }
