.exposed-sun { --tone: #ec9200; }
.exposed-shade { --tone: #7b7f9e; }
.exposed-drip { --tone: var(--water); }

.hung { cursor: pointer; }
.halo { fill: #fff; fill-opacity: 0; }
.hung:hover .halo { fill-opacity: 0.25; }
.hung.in-hand .halo { fill-opacity: 0.45; stroke: #fff; stroke-width: 2; }
.swaying { animation: sway ease-in-out infinite alternate; }

.pin { fill: var(--wood); stroke: #5d3a17; stroke-width: 1.2; stroke-linejoin: round; }
.missing-pin { fill: var(--alarm); stroke: #fff; stroke-width: 1.2; animation: blink 0.5s infinite alternate; }
.tag rect { fill: var(--alarm); stroke: #fff; stroke-width: 2; }
.tag text { fill: #fff; font-size: 16px; font-weight: 700; text-anchor: middle; }

.dial { fill: var(--paper); }
.progress { fill: none; stroke: var(--tone); stroke-width: 3.5; rotate: -90deg; }
.symbol { fill: var(--tone); stroke: var(--tone); stroke-width: 1.4; stroke-linecap: round; }

/* It swells upward, away from the next line. */
.dry { animation: pop 0.4s; transform-origin: 0 14px; }
.dry circle { fill: var(--good); stroke: #fff; stroke-width: 2; }
.dry path { fill: none; stroke: #fff; stroke-width: 3; stroke-linecap: round; stroke-linejoin: round; }

.trickle { stroke: var(--water); stroke-width: 4; stroke-linecap: round; stroke-dasharray: 4 20; animation: fall 0.22s linear infinite; }

@keyframes sway { from { transform: skewX(-2deg); } to { transform: skewX(2deg); } }
@keyframes blink { to { opacity: 0.3; } }
@keyframes pop { 50% { scale: 1.6; } }
@keyframes fall { to { stroke-dashoffset: -24; } }
