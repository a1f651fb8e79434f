.skyline { display: block; width: min(100%, 140dvh); margin-inline: auto; overflow: visible; }
.star { fill: #fff; opacity: 0.55; }
.moon { fill: #fff2c4; }
.far { fill: #8d5583; }
.solid { fill: var(--night); }
.iron, .wire { fill: none; stroke: var(--night); stroke-width: 4; stroke-linecap: round; stroke-linejoin: round; }
.thick { stroke-width: 9; }
.wire { stroke-width: 2; }
.pane { fill: #453c6b; }
.pane.lit { fill: #ffd98a; }
.glow { fill: #ffe9b0; opacity: 0.3; }
.dangling { animation: dangle 1.7s ease-in-out infinite alternate; }

@keyframes dangle { from { rotate: -5deg; } to { rotate: 7deg; } }
