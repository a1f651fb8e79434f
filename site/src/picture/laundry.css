.exposed-sun { --tone: #ec9200; }
.exposed-shade { --tone: #7b7f9e; }
.exposed-drip { --tone: var(--water); }

.hung { cursor: pointer; }
.halo { fill: #fff; fill-opacity: 0; }
.hung:hover .halo { fill-opacity: 0.25; }
.hung.in-hand .halo { fill-opacity: 0.45; stroke: #fff; stroke-width: 2; }
.swaying { animation: sway ease-in-out infinite alternate; }

.pin { fill: var(--wood); stroke: #5d3a17; stroke-width: 1.2; stroke-linejoin: round; }
.missing-pin { fill: var(--alarm); stroke: #fff; stroke-width: 1.2; animation: blink 0.5s infinite alternate; }

.trickle { stroke: var(--water); stroke-width: 4; stroke-linecap: round; stroke-dasharray: 4 20; animation: fall 0.22s linear infinite; }

@keyframes sway { from { transform: skewX(-2deg); } to { transform: skewX(2deg); } }
@keyframes blink { to { opacity: 0.3; } }
@keyframes fall { to { stroke-dashoffset: -24; } }
