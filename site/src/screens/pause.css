.pause { width: min(44rem, 100vw - 16px); max-width: none; background: var(--paper); }
h2 { font-family: var(--font-heading); font-size: 1.6rem; color: var(--primary-text); }
.help { display: flex; flex-wrap: wrap; gap: 8px 32px; margin-block: 8px; }
.help > :global(*) { flex: 1 1 15rem; margin: 0; }
ul { display: grid; gap: 6px; padding: 0; list-style: none; }
li { margin: 0; }
