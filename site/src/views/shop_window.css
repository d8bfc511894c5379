.window { grid-area: window; display: grid; grid-template-rows: auto 1fr auto; min-width: 0; margin-bottom: 10px; }
ul { display: flex; flex-wrap: wrap; margin: 0; padding: 0; list-style: none; outline: none; }
li { margin: 0; }

.awning {
  z-index: 1;
  height: 22px;
  margin: 0 -4px -12px;
  border-radius: 6px 6px 0 0;
  background: repeating-linear-gradient(90deg, #b23a2c 0 32px, var(--cream) 32px 64px);
  mask: linear-gradient(#000 10px, #0000 0), radial-gradient(16px 12px at 16px 10px, #000 96%, #0000) 0 0 / 32px 100%;
}

.glass { position: relative; display: grid; grid-template-rows: 1fr auto; overflow: hidden; background-image: linear-gradient(#0003, #ffd9a033); border: solid var(--wood); border-width: 0 8px; transition: background-color 1s linear; }
.outside { position: relative; display: grid; align-content: end; overflow: hidden; }
.sun { position: absolute; left: 20%; width: 38px; height: 38px; border-radius: 50%; background: #fff1c2; box-shadow: 0 0 50px 26px #ffcf7a88; transition: bottom 1s linear; }
.street { position: absolute; bottom: 0; width: 100%; height: min(100%, 120px); fill: #241c2c; }
.sign { position: absolute; z-index: 1; bottom: 4px; left: 50%; width: max-content; max-width: 92%; margin: 0; padding: 2px 14px; translate: -50%; border-radius: 4px; background: #1c1310c4; font: italic 0.9rem var(--font-heading); text-align: center; }

.for-sale { position: relative; justify-content: center; min-height: 32px; margin-top: -1px; padding: 0 4px 4px; background: #241c2c; }
.crust { position: relative; display: grid; justify-items: center; width: 104px; padding: 0; background: none; animation: set-down 0.4s ease-out; transition: translate 0.15s; }
.crust:hover { translate: 0 -3px; }
.steam { position: absolute; top: 0; width: 30px; fill: none; stroke: #fff; stroke-width: 2.4; stroke-linecap: round; opacity: 0.6; animation: steam 2s ease-in-out infinite; }

.ledge { display: flex; gap: 12px; align-items: center; min-height: 32px; margin: 0 -4px; padding: 0 14px 2px; border-top: 3px solid #b07b48; border-radius: 0 0 6px 6px; background: #5e3b20; }
.ledge h2 { flex: none; font-size: 0.85rem; }
.sold button { display: block; width: 34px; min-height: 24px; padding: 0; background: none; }

@media (min-width: 1081px) and (min-height: 850px) {
  .crust { width: 130px; }
  .sold button { width: 54px; }
  .ledge { min-height: 44px; }
}

@keyframes set-down { from { translate: 0 -24px; opacity: 0; } }
@keyframes steam { 0%, 100% { opacity: 0; } 0% { translate: 0 6px; } 50% { opacity: 0.7; } 100% { translate: 0 -8px; } }
