.stars { display: inline-flex; align-items: center; gap: 0.1em; color: #b3a6b4; }
.stars span { display: flex; }
.earned { color: #e59a12; }
.earned :global(svg) { fill: #ffce47; }
