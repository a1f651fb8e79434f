.cloud { fill: #fff; opacity: 0.85; }
.distance { fill: #adcbe0; }
.roof { fill: #77739a; }
.far-window { fill: #6c7299; opacity: 0.3; }
.far-frame { fill: none; stroke: #c4c4d8; stroke-width: 3; opacity: 0.45; }
.archway { fill: #646689; stroke: #a5a6c0; stroke-width: 7; }
.street { fill: #d9d6cf; }
.near-wall { fill: #bd634b; }
.neighbors-wall { fill: #e5b66e; }
.brick { stroke: #5c2314; stroke-width: 8; opacity: 0.09; }
.cornice { fill: #f6e7cf; }
.plinth { fill: #3b2430; opacity: 0.22; }
.ground { fill: #6d6880; }
.cobble { stroke: #79748d; stroke-width: 9; stroke-linecap: round; }
.bicycle { fill: none; stroke: #45425f; stroke-width: 3; stroke-linecap: round; stroke-linejoin: round; }
.bicycle path { stroke: #2f7d7a; }
.leaves { fill: #4d7f5c; }
.pot { fill: #b8664a; }
.cat { fill: #2e2a3d; stroke-linecap: round; }
.cat .tail { fill: none; stroke: #2e2a3d; stroke-width: 5; }
.cat .eyes { stroke: #ffe27a; stroke-width: 3; }
