@import "stet/look";

@palette { color: #e8a33d; gray: warm }

:root {
  --font-heading: "Iowan Old Style", "Palatino Linotype", Palatino, Georgia, "DejaVu Serif", serif;
  --radius: 8px;
  --soot: #1c1310;
  --wall: #2b1e18;
  --wood: #8a5a33;
  --cream: #f8ecd4;
  --dim: #c9b299;
  --ink: #38261a;
  --gold: #f4bd55;
  --good: #a9d98b;
  --bad: #ff9d85;
  --frost: #a9d3e6;

  /* On a phone the top bar's title scrolls away, and the oven stops just under the rest of it. */
  --phone-bar-height: 106px;
  --phone-title-height: 30px;
}

body {
  background: radial-gradient(ellipse at 50% 35%, #43291b, var(--soot) 75%) fixed var(--soot);
  color: var(--cream);
}

h2 {
  margin: 0;
  font: 600 1rem/1.3 var(--font-heading);
}

.bakery {
  display: grid;
  background: none;
  color: var(--cream);
  grid-template:
    "bar bar bar" auto
    "bench hearth side" min-content
    "window window side" 1fr
    / minmax(280px, 1fr) minmax(0, 2.05fr) minmax(280px, 1fr);
  gap: 12px 18px;
  max-width: 1500px;
  min-height: min(100dvh, 56rem);
  margin: 0 auto;
  padding: 0 18px;
  font-variant-numeric: tabular-nums;
}

.side { grid-area: side; display: flex; flex-direction: column; gap: 10px; min-width: 0; padding-bottom: 10px; }

@media (max-width: 1080px) {
  .bakery {
    grid-template: "bar bar" auto "hearth hearth" auto "bench side" auto "window window" 1fr / 1fr 1fr;
    max-width: 760px;
  }

  .side { flex-direction: column-reverse; justify-content: start; }
}

@media (max-width: 640px) {
  .bakery { display: flex; flex-direction: column; padding: 0 10px; }

  /* The orders come straight after the oven and Marthe, and the rest of the side after the bench. */
  .side { display: contents; }
  .bench, .chart, .crowds, .window { order: 1; }
}

@media (prefers-reduced-motion: reduce) {
  .bakery * {
    animation-duration: 0s !important;
    transition: none !important;
  }
}

dialog {
  --background: var(--wall);
  --card: var(--wall);
  --popover: var(--wall);
  border: 1px solid #c59b5566;
  background: var(--wall);
  color: var(--cream);
}

dialog h2 { color: var(--gold); font-size: 1.5rem; }

dialog.broad { width: min(46rem, 100vw - 1.5rem); max-width: none; }
dialog footer { display: flex; flex-wrap: wrap; gap: 8px; justify-content: end; }

/* A question's buttons stay in sight, so that giving one the focus doesn't scroll its title away. */
dialog.confirm > :has(> button) { position: sticky; bottom: 0; margin-top: 0; }
dialog.confirm > p { margin-block: 8px 24px; }
