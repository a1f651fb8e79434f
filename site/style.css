@import "stet/look";

@palette { color: #b4492f; gray: warm }

:root {
  --font-heading: "Iowan Old Style", "Palatino Linotype", Palatino, Georgia, "Liberation Serif", serif;
  --radius: 10px;
  --paper: #fff9ee;
  --ink: #33293d;
  --faded-ink: #6b5f70;
  --water: #2f7fd1;
  --good: #27794a;
  --alarm: #cf2f2a;
  --wood: #f0c078;
}

body { margin: 0; }

/* The courtyard is as tall as the window allows, with a column of cards on each of its walls. */
.game {
  --column: clamp(232px, 21vw, 320px);
  display: grid;
  grid-template: "yours stage theirs" 100dvh / var(--column) auto var(--column);
  justify-content: center;
  overflow: clip;
  color: var(--ink);
}

.stage {
  grid-area: stage;
  position: relative;
  align-self: center;
  width: min(100dvh * 800 / 880, 100vw - 2 * var(--column));
  aspect-ratio: 800 / 880;
  user-select: none;
}

.layer { position: absolute; inset: 0; width: 100%; height: 100%; overflow: visible; }

.yours, .theirs {
  z-index: 1;
  display: flex;
  flex-direction: column;
  justify-content: safe center;
  gap: 8px;
  padding: 8px 10px;
  overflow-y: auto;
}

.yours { grid-area: yours; }
.theirs { grid-area: theirs; }

.paper {
  position: relative;
  padding: 10px 12px;
  border-radius: 12px;
  background: var(--paper);
  box-shadow: 0 2px 0 #0002, 0 6px 16px #2a102022;
}

.masthead h1 { font-size: 1.4rem; line-height: 1.1; }

/* In a window that's taller than it's wide, the cards go above and below the courtyard. */
@media (max-aspect-ratio: 1/1), (max-width: 700px) {
  .game { display: flex; flex-direction: column; justify-content: start; align-items: center; gap: 6px; min-height: 100dvh; padding-block: 6px; }
  .stage { width: min(100%, 60dvh); }
  .yours { display: contents; }
  .yours > *, .theirs { z-index: 1; width: min(100% - 12px, 640px); }
  .paper { padding: 6px 10px; }
  .masthead { order: -1; }
}
