@import "stet/look";

@palette { color: #3f6b2f; gray: warm }

:root {
  --font-heading: "Iowan Old Style", "Palatino Linotype", Georgia, "Liberation Serif", serif;
  --ink: #33251a;
  --faded-ink: #6d5a45;
  --paper: #fbf4e4;
  --rule: #e3d4b4;
  --nectar: #ffc23d;
}

.game {
  display: grid;
  grid-template: "masthead masthead" auto "stage notes" minmax(20rem, 1fr) "toolbar notes" auto / minmax(0, 1fr) auto;
  height: 100dvh;
  background: var(--paper);
  color: var(--ink);
}

.stage { grid-area: stage; position: relative; overflow: hidden }
.stage canvas { position: absolute; width: 100%; height: 100%; cursor: pointer; touch-action: pinch-zoom }
/* The stage would cut off a ring outside the canvas. */
.stage canvas:focus-visible { outline: 3px solid var(--ink); outline-offset: -6px }
.skip { position: absolute; right: 1rem; top: 0.75rem }

dialog.ledger, dialog.help { width: 36rem; background: var(--paper); --background: var(--paper); --popover: var(--paper); --card: var(--paper) }

@media (max-width: 56rem) {
  .game { display: block; height: auto; min-height: 100dvh }
  .stage { width: 100%; aspect-ratio: 98 / 80; max-height: 80dvh }
}
