.ripples, .wind-label, .flight { pointer-events: none; }
.ripples, .wind-label { animation: gather 0.8s; }
.ripples { fill: none; stroke: #fff; stroke-width: 3.5; stroke-linecap: round; stroke-linejoin: round; stroke-opacity: 0.85; }
.wind-label rect { fill: var(--force); }
.wind-label text { fill: #fff; font-size: 16px; font-weight: 700; text-anchor: middle; }

@keyframes gather { from { opacity: 0; } }
