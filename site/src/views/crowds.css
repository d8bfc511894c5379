.crowds { min-width: 0; }
h2 { margin-bottom: 4px; }
ul { display: grid; gap: 2px; margin: 0; padding: 0; list-style: none; }
li { display: flex; gap: 8px; align-items: baseline; margin: 0; padding: 2px 8px; border-radius: 4px; background: #ffffff0d; font-size: 0.8rem; line-height: 1.3; }
time { color: var(--frost); font-weight: 700; }
.who { flex: 1; }
.gone, .gone time { color: var(--dim); }
.bought { flex: none; color: var(--gold); }
