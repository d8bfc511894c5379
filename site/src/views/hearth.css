.hearth { grid-area: hearth; display: grid; gap: 10px; align-content: start; }
.oven { position: relative; container-type: inline-size; border-radius: 14px; box-shadow: 0 10px 40px #0009; }

.thermometer {
  position: absolute;
  top: 2.5%;
  left: 50%;
  display: grid;
  width: 19%;
  min-width: min(5.2rem, 25%);
  margin: 0;
  padding: 0.7cqw 0 1cqw;
  translate: -50%;
  border: 2px solid #c59b55;
  border-radius: 10px 10px 22px 22px;
  background: #20140e;
  box-shadow: 0 3px 10px #000a;
  line-height: 1.1;
  text-align: center;
}

.thermometer strong { color: var(--gold); font: 700 5cqw/1.1 var(--font-heading); }
.thermometer small { color: var(--dim); font-size: max(2cqw, 0.7rem); }

.draw-button, .fire-button { position: absolute; top: 2.5%; font-size: clamp(0.68rem, 2.2cqw, 0.9rem); }
.draw-button { left: 2%; }
.fire-button { right: 2%; }
:is(.draw-button, .fire-button):not(.primary) { background: #20140eeb; border-color: #c59b55; }
.draw-button:disabled { opacity: 1; color: #a08c77; }

.patch { position: absolute; padding: 0; border-radius: 10px; background: none; cursor: pointer; }
.patch:hover { background: #ffe9b81f; box-shadow: inset 0 0 0 2px #ffe9b899; }
.patch.blocked { cursor: not-allowed; }
.patch.blocked:hover { background: none; box-shadow: none; }

.contents { position: absolute; inset: 0 0 3%; display: flex; flex-direction: column; align-items: center; justify-content: end; }
.degrees { margin: auto; color: #ffe9c9; font-size: max(2.4cqw, 0.7rem); line-height: 1; text-shadow: 0 1px 3px #000; }
.blocked .degrees { opacity: 0.4; }
.lock { position: absolute; top: 6%; left: 12%; font-size: max(1.9cqw, 0.6rem); line-height: 1; opacity: 0.75; }

@media (max-width: 640px) {
  .patch :global(.tag) { padding: 0 0.3em; font-size: 0.58rem; }
  .draw-button, .fire-button { min-height: 0; padding: 0.4em 0.5em; gap: 0.2em; }
}

/* On a tall phone the oven stays in sight, while the shelves and orders scroll under it. */
@media (max-width: 640px) and (min-height: 720px) {
  .hearth { position: sticky; top: calc(var(--phone-bar-height) - var(--phone-title-height)); z-index: 2; gap: 2px; margin: 0 -10px; padding: 4px 10px 0; background: var(--soot); }
}
