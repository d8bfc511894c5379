ul { display: grid; gap: 6px; margin: 12px 0; padding: 0; list-style: none; }
li { margin: 0; }

.day { display: grid; grid-template-columns: 7.5rem 1fr auto; gap: 0 12px; align-items: center; width: 100%; padding: 6px 14px; border-radius: var(--radius); background: #ffffff0d; text-align: left; }
.day:hover { background: #ffffff1f; }
.today { box-shadow: inset 3px 0 var(--gold); }
strong { font: 700 1.05rem var(--font-heading); }
.story, small { color: var(--dim); }
.best { display: grid; justify-items: end; gap: 2px; line-height: 1.2; }

@media (max-width: 640px) {
  .day { grid-template-columns: 1fr auto; }
  .story { grid-row: 2; font-size: 0.85rem; }
  .best { grid-area: 1 / 2 / 3; }
}
