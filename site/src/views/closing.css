.closing { display: grid; grid-template-columns: minmax(0, 1fr); gap: 14px; }
.award, h2, .next-star { margin: 0; text-align: center; }
.award { font-size: 2.6rem; line-height: 1; }
.next-star, dt { color: var(--dim); font-size: 0.85rem; }
dl { display: grid; grid-template-columns: repeat(3, 1fr); grid-template-rows: auto auto; grid-auto-flow: column; gap: 8px; margin: 0; text-align: center; }
dd { margin: 0; font: 700 1.35rem/1.3 var(--font-heading); }

.crusts { display: flex; flex-wrap: wrap; justify-content: center; padding: 10px; border-bottom: 6px solid var(--wood); border-radius: 8px 8px 3px 3px; background: #4a3324; }
.crusts:empty { display: none; }
.crusts span { width: 56px; }

@media (max-width: 640px) {
  dl { grid-template-columns: 1fr 1fr; grid-auto-flow: row; align-items: end; }
  .crusts span { width: 32px; }
}
