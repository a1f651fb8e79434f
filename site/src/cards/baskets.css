.basket { flex: none; padding: 7px 10px 9px; background: #f3dcb0; box-shadow: none; transition: background 0.3s; }
.basket.open { background: var(--paper); box-shadow: 0 3px 0 var(--dye), 0 6px 16px #2a102033; animation: arrive 0.5s; }
.basket.complete { background: #e4f1d4; }

header { display: flex; justify-content: space-between; align-items: baseline; gap: 6px; margin-bottom: 5px; white-space: nowrap; }
h2 { margin: 0; font-family: var(--font-heading); font-size: 1.1rem; }
p { margin: 0; font-size: 0.78rem; color: var(--faded-ink); }
.overdue p { color: var(--alarm); font-weight: 700; }
.complete p { color: var(--good); font-weight: 700; }

.contents { display: grid; grid-template-columns: repeat(5, minmax(0, 48px)); gap: 4px; }

button { container-type: inline-size; position: relative; display: block; width: 100%; aspect-ratio: 1; min-height: 0; padding: 0; border-radius: 9px; opacity: 1; transition: translate 0.1s; }
button:enabled { cursor: pointer; }
button:enabled:hover { translate: 0 -2px; }
button.waiting { background: #dcecfa; box-shadow: inset 0 0 0 2px var(--water); }
button.too-heavy { background: #e6e0dc; box-shadow: inset 0 0 0 2px var(--faded-ink); }
button.ready { background: #dcf3dc; box-shadow: inset 0 0 0 2px var(--good); }
button.at-risk { box-shadow: inset 0 0 0 2px var(--alarm); }

.picture { position: absolute; inset: 4px; opacity: 0.45; }
.waiting .picture, .ready .picture, button:has(.folded) .picture { opacity: 1; }

/* What the red line can't bear is struck through, so that the mark doesn't depend on color. */
.too-heavy .picture :global(svg) { opacity: 0.4; }
.too-heavy .picture::after { content: ""; position: absolute; inset: 0; background: linear-gradient(135deg, #0000 46%, var(--ink) 47% 53%, #0000 54%); }

@media (forced-colors: active) {
  .too-heavy .picture::after { --ink: CanvasText; forced-color-adjust: none; }
}

.mark { position: absolute; right: -1px; bottom: -3px; display: flex; padding: 2px 3px; border-radius: 9px; background: var(--faded-ink); color: #fff; font-size: 0.66rem; font-weight: 700; line-height: 1; }
.drying { inset-inline: 0; justify-content: center; padding-inline: 0; border-radius: 5px; font-size: min(0.66rem, 26cqw); letter-spacing: -0.02em; word-spacing: -0.08em; white-space: nowrap; }
.weight { align-items: center; gap: 1px; padding: 1px 4px 1px 3px; background: #1f62a8; font-size: 0.78rem; }
.weight :global(svg) { width: 0.8em; height: 0.8em; }
.too-heavy .weight { background: var(--ink); }
.ready .mark, .folded { background: var(--good); }
.wanted { inset: -5px auto auto -3px; }
.flown, .wanted { background: var(--alarm); }

@keyframes arrive { 30% { translate: -8px; } }

/* Friday's six cards have to fit a small laptop. */
@media (max-height: 640px) {
  .basket { padding-block: 4px 6px; }
  .contents { grid-template-columns: repeat(5, minmax(0, 40px)); }
}

:global(.sideways) .basket { padding-inline: 5px; }
:global(.sideways) header { flex-wrap: wrap; gap: 0 4px; }
:global(.sideways) h2 { font-size: 0.9rem; }
:global(.sideways) p { font-size: 0.72rem; }
:global(.sideways) .contents { grid-template-columns: repeat(auto-fill, minmax(34px, 1fr)); gap: 14px 6px; }

:global(.stacked) .basket { display: none; }
:global(.stacked) .basket.open { display: flex; justify-content: space-between; align-items: center; gap: 8px; padding: 4px 10px; }
:global(.stacked) header { display: block; margin: 0; }
:global(.stacked) .contents { display: flex; gap: 6px; }
:global(.stacked) button { width: 40px; }
