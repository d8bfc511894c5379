.passers-by { position: relative; display: grid; grid-template-columns: repeat(6, minmax(0, 1fr)); gap: 2px; align-items: end; min-height: 96px; margin: 0; padding: 14px 2px 0; list-style: none; }
li { display: grid; gap: 2px; justify-items: center; margin: 0; animation: walk-up 0.5s ease-out; }
li :global(svg) { transition: filter 0.6s; }
.gone :global(svg) { filter: brightness(0.6) saturate(0.6); }

.remark { padding: 1px 8px; border-radius: 9px; background: var(--cream); color: var(--ink); font-size: 0.75rem; font-weight: 600; line-height: 1.3; text-align: center; }
.paid { background: var(--good); color: #1d3010; }

@media (max-width: 640px) {
  .passers-by { min-height: 106px; }
  .remark { padding: 1px 4px; font-size: 0.68rem; line-height: 1.15; }
}

@keyframes walk-up { from { translate: -40px; opacity: 0; } }
