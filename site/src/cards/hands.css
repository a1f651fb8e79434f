.hands { display: grid; grid-template-columns: minmax(0, 1fr); gap: 8px; }
.segmented, .touches { display: flex; width: 100%; }
.touches { flex-wrap: wrap; gap: 5px; }
.pinning, .carrying { display: flex; flex: 1 1 100%; gap: inherit; }
button { flex: 1 1 auto; gap: 2px; padding-inline: 6px; white-space: nowrap; touch-action: manipulation; }

.at-hand { display: flex; align-items: center; gap: 8px; height: 46px; font-size: 0.88rem; line-height: 1.2; }
.at-hand p { margin: 0; font-size: 0.8rem; color: var(--faded-ink); }
.picture { flex: none; width: 42px; height: 42px; }

.pin-bag { display: flex; justify-content: space-between; align-items: center; gap: 8px; font-size: 0.85rem; white-space: nowrap; }
.pin-bag svg { flex: 0 1 auto; min-width: 0; height: 28px; }
.string { stroke: #cbbfae; stroke-width: 1.5; }
.used-up { color: var(--alarm); }

@media (max-height: 520px) and (min-width: 521px) {
  .hands { gap: 4px; }
  .touches { gap: 3px; }
  .picture { display: none; }
  .at-hand { font-size: 0.82rem; }
  button { padding-inline: 3px; font-size: 0.8rem; }
}

@media (height < 400px) and (min-width: 521px) {
  .hands { gap: 2px; }
  .pin-bag svg { height: 20px; }
}

/* A touch screen has taller buttons. Their three rows share what the rest of the column leaves. */
@media (height < 400px) and (min-width: 521px) and (pointer: coarse) {
  .hands { --row: clamp(32px, (100dvh - 224px) / 3, 44px); }
  .touches button { min-height: var(--row); }
  .segmented button { min-height: calc(var(--row) - 6px); }
}

@media (max-width: 520px), (max-width: 700px) and (min-height: 521px), (width < 804px) and (min-height: 640px), (max-width: 1000px) and (min-height: 900px) {
  .hands { grid-template: "line bag" "hand hand" "touches touches" / minmax(0, 1fr) minmax(0, 1fr); gap: 2px 8px; align-items: center; padding-block: 4px; }
  .pin-bag { grid-area: bag; }
  .touches { grid-area: touches; }
  .pinning, .carrying { flex-basis: auto; }

  /* The garment's words take one line, which leaves the five buttons a row of their own. */
  .at-hand { grid-area: hand; height: 16px; font-size: 0.8rem; white-space: nowrap; }
  .at-hand p { font-size: 0.75rem; }
  .words { display: flex; align-items: baseline; gap: 6px; min-width: 0; }
  .words strong { overflow: hidden; text-overflow: ellipsis; }
  .picture { display: none; }
  button { padding-inline: 4px; font-size: 0.85rem; }
}
