/* Its height is fixed, so that no button moves when its words change. */
.hint { flex: none; display: flex; align-items: center; height: 5.2rem; margin: 0; background: var(--ink); color: var(--paper); line-height: 1.3; transition: background 0.3s; }
.urgent { background: #8f1420; }

:global(.sideways) .hint { height: 4.4rem; font-size: 0.78rem; line-height: 1.15; }

:global(.cramped) .hint { height: 4rem; }

:global(.stacked) .hint { order: 1; height: 2.6rem; font-size: 0.82rem; line-height: 1.2; }
:global(.stacked) .familiar { display: none; }
