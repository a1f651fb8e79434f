.person, .hamper { stroke: var(--ink); stroke-width: 1.3; stroke-linecap: round; stroke-linejoin: round; }
.you { --dye: #2f8f8a; --skin: #e2a97f; --hair: #ffd84d; }
.clothes { fill: var(--dye); }
.skin { fill: var(--skin); }
.hair { fill: var(--hair); }
.apron { fill: var(--paper); }
.arm { fill: none; stroke: var(--skin); stroke-width: 9; }
.sleeve { stroke: var(--dye); stroke-width: 14; }
.cheeks { stroke: #e5534b; stroke-width: 6; opacity: 0.35; }
.eyes { stroke: #1d1520; stroke-width: 3.2; }
.mouth { fill: none; stroke: #1d1520; stroke-width: 1.6; }
.mood-delighted .mouth { fill: #fff; }
.glasses { fill: #fff3; }
.wicker { fill: #d9a35b; stroke: #7a4c1c; }
