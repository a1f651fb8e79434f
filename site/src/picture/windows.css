.room { fill: #4a3c58; stroke: #f6e7cf; stroke-width: 5; }
.room.lit { fill: #ffe9b8; }
.glazing { stroke: #f6e7cf; stroke-width: 3; }
.sill { fill: #f6e7cf; stroke: #0002; }
.shutter { fill: #5f9483; stroke: #3d6a5f; stroke-width: 1.5; }
.slats { stroke: #3d6a5f; stroke-dasharray: 2 6; }
.caller { cursor: pointer; animation: appear 0.5s; }

/* The figures are large, since a phone shows the picture at about a third of its size. */
.load { cursor: pointer; }
.load rect { fill: var(--paper); stroke: var(--ink); stroke-width: 2; }
.load text { fill: var(--ink); font-size: 35px; font-weight: 700; text-anchor: middle; }
.full rect { fill: var(--ink); stroke: var(--paper); }
.full text { fill: var(--paper); }

@keyframes appear { from { scale: 0.3; } 65% { scale: 1.15; } }
