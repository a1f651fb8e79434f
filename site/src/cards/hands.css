.hands { display: grid; grid-template-columns: minmax(0, 1fr); gap: 8px; }
.segmented, .touches { display: flex; width: 100%; }
.touches { flex-wrap: wrap; gap: 5px; }
.pinning, .taking-off { display: flex; flex: 1 1 100%; gap: inherit; }
button { flex: 1 1 auto; gap: 2px; padding-inline: 6px; white-space: nowrap; touch-action: manipulation; }

.at-hand { display: flex; align-items: center; gap: 8px; height: 46px; font-size: 0.88rem; line-height: 1.2; }
.at-hand p { margin: 0; font-size: 0.8rem; color: var(--faded-ink); }
.picture { flex: none; width: 42px; height: 42px; }

.pin-bag { display: flex; justify-content: space-between; align-items: center; gap: 8px; font-size: 0.85rem; white-space: nowrap; }
.pin-bag svg { flex: 0 1 auto; min-width: 0; height: 28px; }
.string { stroke: #cbbfae; stroke-width: 1.5; }
.used-up { color: var(--alarm); }

:global(.sideways) .hands { gap: 4px; }
:global(.sideways) .touches { gap: 3px; }
:global(.sideways) .picture { display: none; }
:global(.sideways) .at-hand { font-size: 0.82rem; }
:global(.sideways) button { padding-inline: 3px; font-size: 0.8rem; }

:global(.cramped) .hands { gap: 2px; }
:global(.cramped) .pin-bag svg { height: 20px; }

/* A touch screen has taller buttons. Their three rows share what the rest of the column leaves. */
@media (pointer: coarse) {
  :global(.cramped) .hands { --row: clamp(32px, (100dvh - 224px) / 3, 44px); }
  :global(.cramped) .touches button { min-height: var(--row); }
  :global(.cramped) .segmented button { min-height: calc(var(--row) - 6px); }
}

:global(.stacked) .hands { grid-template: "line bag" "hand hand" "touches touches" / minmax(0, 1fr) minmax(0, 1fr); gap: 2px 8px; align-items: center; padding-block: 4px; }
:global(.stacked) .pin-bag { grid-area: bag; }
:global(.stacked) .touches { grid-area: touches; }
:global(.stacked) .pinning, :global(.stacked) .taking-off { flex-basis: auto; }

/* The garment's words take one line, which leaves the five buttons a row of their own. */
:global(.stacked) .at-hand { grid-area: hand; height: 16px; font-size: 0.8rem; white-space: nowrap; }
:global(.stacked) .at-hand p { font-size: 0.75rem; }
:global(.stacked) .words { display: flex; align-items: baseline; gap: 6px; min-width: 0; }
:global(.stacked) .words strong { overflow: hidden; text-overflow: ellipsis; }
:global(.stacked) .picture { display: none; }
:global(.stacked) button { padding-inline: 4px; font-size: 0.85rem; }
