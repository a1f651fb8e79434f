.masthead { display: flex; flex-wrap: wrap; justify-content: space-between; align-items: center; gap: 4px 0; }
h1 { width: 100%; margin: 0; font-size: 1.45rem; line-height: 1.05; color: var(--primary-text); }
p { margin: 0; font-variant-numeric: tabular-nums; }
strong { font-size: 1.15rem; }
progress { width: 100%; height: 5px; }

/* Its icon shows whether the sound is on. With forced colors, that icon needs the fill behind it. */
@media not (forced-colors: active) {
  button[aria-pressed]:not(:hover) { background: none; }
}

/* Forced colors would wipe out the backgrounds that the bar is made of. */
@media (forced-colors: active) {
  progress { forced-color-adjust: none; background: Canvas; outline: 1px solid CanvasText; }
  progress::-webkit-progress-bar { background: Canvas; }
  progress::-webkit-progress-value { background: CanvasText; }
  progress::-moz-progress-bar { background: CanvasText; }
}

@media (max-height: 700px), (max-width: 700px), (width < 804px) and (min-height: 640px), (max-width: 1000px) and (min-height: 900px) {
  h1 { position: absolute; width: 1px; height: 1px; overflow: hidden; clip-path: inset(50%); }
}

@media (max-height: 520px) and (min-width: 521px) {
  .masthead { display: grid; grid-template-columns: minmax(0, 1fr) auto; gap: 0; }
  progress { grid-column: 1 / -1; }
  p { font-size: 0.68rem; white-space: nowrap; }
  strong { font-size: 1rem; }
}

/* A touch screen has larger buttons, which mustn't crowd out the clock or the hint. */
@media (max-height: 520px) and (min-width: 521px) and (pointer: coarse) {
  button { width: min(36px, (var(--column) - 128px) / 2); }
}

@media (height < 400px) and (min-width: 521px) and (pointer: coarse) {
  button { min-height: 32px; }
}
