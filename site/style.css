@import "stet/look";

@palette { color: #b4492f; gray: warm }

:root {
  --font-heading: "Iowan Old Style", "Palatino Linotype", Palatino, Georgia, "Liberation Serif", serif;
  --radius: 10px;
  --paper: #fff9ee;
  --ink: #33293d;
  --faded-ink: #6b5f70;
  --water: #2f7fd1;
  --good: #27794a;
  --alarm: #cf2f2a;
  --night: #262145;
  --wood: #f0c078;
}

/* Each neighbor's laundry, card and portrait share these colors. */
.owner-okafor { --dye: #fb9a1e; --skin: #915a38; --hair: #fb9a1e; }
.owner-lindqvist { --dye: #3d8fe0; --skin: #f5c9ab; --hair: #f1eee8; }
.owner-pia { --dye: #e8483f; --skin: #e9b48c; --hair: #c9c6cf; }
.owner-rao { --dye: #2fae7d; --skin: #b0754a; --hair: #241c24; }
.owner-juno { --dye: #9563e0; --skin: #d79b6f; --hair: #35c4c0; }
.owner-mei { --dye: #f78fbc; --skin: #f0c9a0; --hair: #241c24; }

.force-calm { --force: #efe7d9; }
.force-breeze { --force: #2a7f8a; }
.force-gust { --force: #3558b8; }
.force-squall { --force: #7a3bb0; }
.force-gale { --force: #b0184a; }

body { margin: 0; background: var(--night); }
main.light { background: none; color: var(--ink); outline: none; }

.evening { display: flex; flex-direction: column; min-height: 100dvh; overflow: clip; animation: nightfall 1s; }

@keyframes nightfall { from { opacity: 0; } }

/* The courtyard is as tall as the window allows, with a column of cards on each of its walls. */
.game {
  --column: clamp(232px, 21vw, 320px);
  display: grid;
  grid-template: "yours stage theirs" 100dvh / var(--column) auto var(--column);
  justify-content: center;
  overflow: clip;
}

.stage {
  grid-area: stage;
  position: relative;
  align-self: center;
  width: min(100dvh * 800 / 880, 100vw - 2 * var(--column));
  aspect-ratio: 800 / 880;
  user-select: none;
}

.layer { position: absolute; inset: 0; width: 100%; height: 100%; overflow: visible; pointer-events: none; }
.layer.moving { will-change: transform; pointer-events: auto; touch-action: pan-y; cursor: grab; }
.layer.dragging { cursor: grabbing; }

.yours, .theirs {
  z-index: 1;
  display: flex;
  flex-direction: column;
  justify-content: safe center;
  gap: 8px;
  padding: 8px 10px;
  overflow-y: auto;
}

.yours { grid-area: yours; }
.theirs { grid-area: theirs; }

/* Notices go in the sky, where they hide no laundry. That's at least 11.5% of the window's height,
   so the three that can show at once get one line each, and are sized by the window too. */
.toasts { --toasts-inset: 0.2dvh auto auto 50%; translate: -50%; gap: 0.2dvh; width: max-content; padding: 0; overflow: visible; }
.toast { gap: 2px; height: min(3.6dvh, 36px); min-height: 0; margin: 0; padding: 0 2px 0 10px; background: var(--paper); font-size: min(2.3dvh, 0.9rem); line-height: 1.1; }
.toast button { width: 24px; height: min(3.2dvh, 24px); min-height: 0; margin: 0; }

.paper {
  position: relative;
  padding: 10px 12px;
  border-radius: 12px;
  background: var(--paper);
  box-shadow: 0 2px 0 #0002, 0 6px 16px #2a102022;
}

/* src/layouts.stet says which windows get the classes below. `:where` leaves a card's own sheet
   the last word. */

/* A phone's sky is too small for notices. They go below the bottom line, the newest on top. */
:where(.compact) .toasts { --toasts-inset: auto auto 2px 50%; display: grid; width: min(100vw - 12px, 400px); }
:where(.compact) .toast { grid-area: 1 / 1; height: auto; min-height: 30px; font-size: 0.78rem; }
:where(.compact) .toast:first-child { z-index: 1; }
:where(.compact) .toast button { height: 24px; }

/* On a sideways phone, the columns give up what width they can to the courtyard. */
:where(.sideways) .game { --column: clamp(180px, (100vw - 100dvh * 800 / 880) / 2, 232px); }
:where(.sideways) .yours, :where(.sideways) .theirs { gap: 4px; padding: 4px; }
:where(.sideways) .paper { padding: 5px 7px; }
:where(.sideways) .toasts { width: min(100dvh * 800 / 880, 100vw - 2 * 180px); }

/* The left column has to fit even the shortest of them. */
:where(.cramped) .yours { gap: 3px; padding-block: 2px; }
:where(.cramped) .yours .paper { padding-block: 3px; }

/* The cards go above and below the courtyard. */
:where(.stacked) .game { display: flex; flex-direction: column; justify-content: start; align-items: center; gap: 6px; min-height: 100dvh; padding-block: 6px; }
:where(.stacked) .stage { width: min(100%, 60dvh); margin-block: -10px -18px; anchor-name: --stage; }
:where(.stacked) .yours { display: contents; }
:where(.stacked) .yours > *, :where(.stacked) .theirs { z-index: 1; width: min(100% - 12px, 640px); }
:where(.stacked) .paper { padding: 6px 10px; }
:where(.stacked) .hands, :where(.stacked) .theirs { order: 1; }
:where(.stacked) .theirs { padding: 0; overflow: visible; }

/* The baskets are at the foot of the window here, so notices keep to the cobbles as the page scrolls. */
@supports (anchor-name: --stage) {
  :where(.stacked) .toasts { --toasts-inset: anchor(89%, calc(100dvh - 40px)) auto auto 50%; position-anchor: --stage; position-visibility: always; }
}

@media (prefers-reduced-motion: reduce) {
  * { animation: none !important; transition: none !important; }
}
