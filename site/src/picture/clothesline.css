.rope, .twist, .wheel, .bracket { fill: none; }
.rope { stroke: #565070; stroke-width: 3.5; }
.twist { stroke: #e9e4dc; stroke-width: 2; stroke-dasharray: 7 9; }
.current .rope { stroke: #b3301f; stroke-width: 4.5; }
.current .twist { stroke: #fff; stroke-width: 3; }
.wheel { stroke: #3f3a55; stroke-width: 3; }
.bracket { stroke: var(--ink); stroke-width: 5; stroke-linecap: round; }
.axle { fill: var(--wood); stroke: var(--ink); stroke-width: 2; }
