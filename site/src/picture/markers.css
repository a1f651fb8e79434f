.tag rect { fill: var(--alarm); stroke: #fff; stroke-width: 2; }
.tag text { fill: #fff; font-size: 16px; font-weight: 700; text-anchor: middle; }

/* laundry.css sets --tone by where the garment hangs. */
.dial { fill: var(--paper); }
.progress { fill: none; stroke: var(--tone); stroke-width: 3.5; rotate: -90deg; }
.symbol { fill: var(--tone); stroke: var(--tone); stroke-width: 1.4; stroke-linecap: round; }

/* It swells upward from its foot, away from the next line. */
.dry { animation: pop 0.4s; transform-origin: 0 14px; }
.dry circle { fill: var(--good); stroke: #fff; stroke-width: 2; }
.dry path { fill: none; stroke: #fff; stroke-width: 3; stroke-linecap: round; stroke-linejoin: round; }

@keyframes pop { 50% { scale: 1.6; } }
