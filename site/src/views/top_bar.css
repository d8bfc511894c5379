header {
  grid-area: bar;
  display: flex;
  flex-wrap: wrap;
  align-items: center;
  gap: 6px 26px;
  padding: 10px 0;
  border-bottom: 1px solid #ffffff1c;
}

h1 { margin: 0 auto 0 0; color: var(--gold); font: italic 700 1.55rem/1.2 var(--font-heading); }
p { margin: 0; color: var(--dim); }
.purse strong { margin-right: 8px; }
time, strong { color: var(--cream); font: 700 1.3rem var(--font-heading); }
.controls { display: flex; gap: 6px; }
.run { min-width: 9.5rem; }
[aria-pressed="true"] { border-color: var(--gold); color: var(--gold); }

@media (max-width: 1080px) {
  header { position: sticky; top: 0; z-index: 3; gap: 4px 12px; background: var(--soot); }
  .controls { flex: 1 0 100%; min-width: 0; }
  .run { flex: 1; min-width: 0; }
}

/* The words shrink with the screen, to keep the clock and the profit on one line. If they wrap all
   the same, the bar grows. */
@media (max-width: 640px) {
  header { top: calc(-1 * var(--phone-title-height)); justify-content: space-between; column-gap: 6px; min-height: var(--phone-bar-height); margin: 0 -10px -12px; padding: 4px 10px; border: 0; }
  h1 { width: 100%; font-size: 1.15rem; text-align: center; }
  p, .run { font-size: min(1em, 4vw); }
  time, strong { font-size: min(1.05rem, 4.2vw); }
  .run { gap: 4px; padding: 0 8px; line-height: 1.1; white-space: normal; }
}
