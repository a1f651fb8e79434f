.masthead { display: flex; flex-wrap: wrap; justify-content: space-between; align-items: center; gap: 4px 0; }
h1 { width: 100%; margin: 0; font-size: 1.45rem; line-height: 1.05; color: var(--primary-text); }
p { margin: 0; font-variant-numeric: tabular-nums; }
strong { font-size: 1.15rem; }
progress { width: 100%; height: 5px; }

/* Its icon shows whether the sound is on. With forced colors, that icon needs the fill behind it. */
@media not (forced-colors: active) {
  button[aria-pressed]:not(:hover) { background: none; }
}

/* Forced colors would wipe out the backgrounds that the bar is made of. */
@media (forced-colors: active) {
  progress { forced-color-adjust: none; background: Canvas; outline: 1px solid CanvasText; }
  progress::-webkit-progress-bar { background: Canvas; }
  progress::-webkit-progress-value { background: CanvasText; }
  progress::-moz-progress-bar { background: CanvasText; }
}

/* The title is left to screen readers on a phone, and in any window that's too low to spare it. */
:global(.compact) h1 { position: absolute; width: 1px; height: 1px; overflow: hidden; clip-path: inset(50%); }

@media (max-height: 700px) {
  h1 { position: absolute; width: 1px; height: 1px; overflow: hidden; clip-path: inset(50%); }
}

:global(.sideways) .masthead { display: grid; grid-template-columns: minmax(0, 1fr) auto; gap: 0; }
:global(.sideways) progress { grid-column: 1 / -1; }
:global(.sideways) p { font-size: 0.68rem; white-space: nowrap; }
:global(.sideways) strong { font-size: 1rem; }

/* A touch screen has larger buttons, which mustn't crowd out the clock or the hint. */
@media (pointer: coarse) {
  :global(.sideways) button { width: min(36px, (var(--column) - 128px) / 2); }
}

@media (pointer: coarse) {
  :global(.cramped) button { min-height: 32px; }
}
