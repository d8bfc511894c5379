.bench { grid-area: bench; display: grid; gap: 10px; align-content: start; }
h2 { display: flex; align-items: baseline; justify-content: space-between; margin-bottom: 6px; }
h2 small { color: var(--dim); font: 0.8rem var(--font-sans); }

.recipes { display: grid; grid-template-columns: repeat(4, 1fr); gap: 6px; }

.recipe {
  display: grid;
  gap: 0;
  padding: 2px 4px 6px;
  border: 1px solid #ffffff24;
  border-radius: var(--radius);
  background: #4a3324;
  font-size: 0.78rem;
  line-height: 1.25;
  text-align: center;
}

.recipe:hover { border-color: var(--gold); background: #5a3e2a; }
.recipe:active { translate: 0 1px; }
.recipe small { color: var(--dim); font-size: 0.72rem; }

.shelf { padding: 8px 8px 4px; border-bottom: 8px solid var(--wood); border-radius: 10px 10px 4px 4px; outline: none; }
.warm { background: linear-gradient(#4d2a18, #633318); }
.cool { border-color: #7f8f99; background: linear-gradient(#1f2a31, #2b3d48); }
.warm h2 { color: var(--gold); }
.cool h2 { color: var(--frost); }

ul { display: grid; grid-template-columns: repeat(3, minmax(0, 1fr)); gap: 5px; margin: 0; padding: 0; list-style: none; }
li { min-height: 134px; margin: 0; }
li:empty { margin-bottom: 4px; min-height: 130px; border: 1px dashed #ffffff26; border-radius: var(--radius); }

.tray {
  display: grid;
  gap: 3px;
  justify-items: center;
  width: 100%;
  padding: 2px 2px 6px;
  border-radius: var(--radius);
  background: #00000030;
  font-size: 0.78rem;
  line-height: 1.2;
}

.tray:hover { background: #ffffff14; }
.tray[aria-pressed="true"] { background: #ffe9b824; box-shadow: 0 0 0 2px var(--gold); }
.tray > svg:first-child { width: 100%; height: 48px; }
.pan { fill: #6d6259; stroke: #9a8d80; stroke-width: 5; stroke-linejoin: round; }

.gauge { width: 88%; height: 7px; }
.gauge.unused { visibility: hidden; }
.ripe { fill: var(--good); opacity: 0.45; }
.rise { fill: var(--cream); transition: width 1s linear; }

.tray-actions { display: flex; margin-top: 3px; }
.tray-actions button { gap: 2px; min-height: 26px; padding: 0 5px; font-size: 0.75rem; }
.shift { flex: 1; }
