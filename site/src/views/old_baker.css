.advice { display: flex; gap: 12px; align-items: center; justify-content: center; min-height: 28px; margin: 0; line-height: 1.25; }
strong { flex: none; color: var(--gold); font: 700 0.85rem var(--font-heading); }
span { font: italic 0.98rem/1.25 var(--font-heading); }

@media (max-width: 640px) {
  .advice { min-height: 2.4rem; }
  span { font-size: 0.85rem; }
}
