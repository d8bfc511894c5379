.counter { min-width: 0; }
h2 { display: flex; align-items: baseline; justify-content: space-between; margin-bottom: 6px; }
h2 small { color: var(--dim); font: 0.8rem var(--font-sans); }
ul { display: grid; gap: 6px; margin: 0; padding: 0; list-style: none; outline: none; }
.quiet { padding: 24px 0; color: var(--dim); font-style: italic; text-align: center; }

.ticket {
  position: relative;
  display: grid;
  grid-template-columns: auto minmax(0, 1fr) auto;
  gap: 8px;
  align-items: center;
  margin: 0;
  padding: 3px 10px 7px 6px;
  overflow: hidden;
  border-radius: 4px;
  background: var(--cream);
  color: var(--ink);
  box-shadow: 0 2px 6px #0007;
  animation: pin 0.4s ease-out;
}

.wish, .tally { display: grid; line-height: 1.25; }
.wish strong { font: 700 0.98rem/1.25 var(--font-heading); }
.tally { font-size: 0.85rem; text-align: right; }
.ticket small { color: #6c5440; font-size: 0.75rem; }

.serve { border: 0; background: #2f6b2c; color: #fff; font-weight: 700; }
.serve:hover { background: #245622; }

.patience { position: absolute; bottom: 0; left: 0; height: 4px; background: #6f9c4e; transition: width 1s linear; }
.urgent { background: #ffdfcc; }
.urgent .patience { background: #c8321e; }

@keyframes pin { from { translate: 30px; opacity: 0; } }

.slate { margin-top: 12px; padding: 8px 10px; border: 4px solid #6b4527; border-radius: 4px; background: #222a26; text-align: center; }
.slate p { margin: 0 0 4px; font: italic 0.88rem/1.3 var(--font-heading); text-wrap: balance; }
.goals { display: flex; justify-content: space-around; color: var(--dim); font-size: 0.78rem; }
.goals > span { display: grid; gap: 3px; justify-items: center; }
