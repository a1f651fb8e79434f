header { display: flex; justify-content: space-between; align-items: center; white-space: nowrap; }
h2 { display: flex; align-items: center; gap: 5px; margin: 0; font-size: 0.88rem; font-variant-numeric: tabular-nums; }
p { margin: 0; font-size: 0.8rem; font-weight: 700; color: var(--good); }
.short { color: var(--alarm); }

dl { display: grid; grid-template-columns: repeat(3, 1fr); gap: 5px; margin: 6px 0 0; text-align: center; }
dl div { display: block; }
dt { font-size: 0.72rem; color: var(--faded-ink); }
dd { margin: 0; border-radius: 1em; background: var(--force); color: #fff; font-size: 0.78rem; font-weight: 700; }
.force-calm dd { color: var(--faded-ink); font-weight: 400; }

/* The picture has a label for each line's force, so a phone can do without this list. */
:global(.compact) dl { display: none; }

:global(.sideways) h2, :global(.sideways) p { font-size: 0.73rem; line-height: 1.4; white-space: nowrap; }
:global(.sideways) h2 :global(svg) { display: none; }
