.exposed-sun { --tone: #ec9200; }
.exposed-shade { --tone: #7b7f9e; }
.exposed-drip { --tone: var(--water); }

.hung { cursor: pointer; }
.halo { fill: #fff; fill-opacity: 0; }
.hung:hover .halo { fill-opacity: 0.25; }
.hung .halo.in-hand { fill-opacity: 0.45; stroke: #fff; stroke-width: 2; }

.pin { fill: var(--wood); stroke: #5d3a17; stroke-width: 1.2; stroke-linejoin: round; }

.dial { fill: var(--paper); }
.progress { fill: none; stroke: var(--tone); stroke-width: 3.5; rotate: -90deg; }
.symbol { fill: var(--tone); stroke: var(--tone); stroke-width: 1.4; stroke-linecap: round; }

.dry { animation: pop 0.4s; }
.dry circle { fill: var(--good); stroke: #fff; stroke-width: 2; }
.dry path { fill: none; stroke: #fff; stroke-width: 3; stroke-linecap: round; stroke-linejoin: round; }

.trickle { stroke: var(--water); stroke-width: 4; stroke-linecap: round; stroke-dasharray: 4 20; animation: fall 0.22s linear infinite; }

@keyframes pop { 50% { scale: 1.6; } }
@keyframes fall { to { stroke-dashoffset: -24; } }
