.welcome { display: grid; gap: 12px; padding: 18px; }
h1 { margin: 0; font-size: clamp(1.6rem, 2.7vw, 2.4rem); line-height: 1; color: var(--primary-text); }
p { margin: 0; line-height: 1.35; }
.try { display: flex; align-items: center; gap: 10px; font-size: 0.88rem; color: var(--faded-ink); }
.primary { min-height: 44px; font-size: 1.05rem; font-weight: 700; }

.weekday { flex: none; display: grid; grid-template-columns: 1fr auto; gap: 2px; text-align: start; white-space: normal; cursor: pointer; transition: translate 0.15s; }
.weekday:hover { translate: -5px; }
.weekday strong { font-family: var(--font-heading); font-size: 1.2rem; }
.outlook { grid-column: 1 / -1; font-size: 0.86rem; line-height: 1.25; }
small { color: var(--faded-ink); }

/* All six days have to fit a small laptop. */
@media (max-height: 700px) {
  .weekday { gap: 0; padding-block: 4px; }
}
