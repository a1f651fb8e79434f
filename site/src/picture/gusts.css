.ripples, .wind-tag, .flight { pointer-events: none; }
.ripples, .wind-tag { animation: gather 0.8s; }
.ripples { fill: none; stroke: #fff; stroke-width: 3.5; stroke-linecap: round; stroke-linejoin: round; stroke-opacity: 0.85; }
.wind-tag rect { fill: var(--force); }
.wind-tag text { fill: #fff; font-size: 16px; font-weight: 700; text-anchor: middle; }

@keyframes gather { from { opacity: 0; } }
