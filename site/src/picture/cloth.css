.definitions { position: absolute; width: 0; height: 0; }
.dye { fill: var(--dye); }
.print { fill: none; stroke: #fffaf0; stroke-linecap: round; }
.damp { fill: #10255c; opacity: 0.3; }
.seams, .hem { fill: none; stroke: var(--ink); stroke-linejoin: round; stroke-linecap: round; }
.seams { stroke-width: 1.2; opacity: 0.45; }
.hem { stroke-width: 1.6; }
.swatch { display: block; width: 100%; height: 100%; }

.fabric-okafor { fill: url(#fabric-okafor); }
.fabric-lindqvist { fill: url(#fabric-lindqvist); }
.fabric-pia { fill: url(#fabric-pia); }
.fabric-rao { fill: url(#fabric-rao); }
.fabric-juno { fill: url(#fabric-juno); }
.fabric-mei { fill: url(#fabric-mei); }

.cut-sock { clip-path: url(#cut-sock); }
.cut-shirt { clip-path: url(#cut-shirt); }
.cut-dress { clip-path: url(#cut-dress); }
.cut-trousers { clip-path: url(#cut-trousers); }
.cut-towel { clip-path: url(#cut-towel); }
.cut-sheet { clip-path: url(#cut-sheet); }
