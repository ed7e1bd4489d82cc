.scenery { position: absolute; inset: 0; width: 100%; height: 100%; }

.lot-jacaranda { --wall: #f3e3bd; --roof: #b5533c; --door: #27604b; }
.lot-wattle { --wall: #cfe0e8; --roof: #55636e; --door: #e0a92b; }
.lot-banksia { --wall: #d5e2c3; --roof: #7b4a3a; --door: #a8352c; }
.lot-magpie { --wall: #f1d3c5; --roof: #3f5d58; --door: #2c4a73; }
.lot-ironbark { --wall: #e9e4da; --roof: #3c4a63; --door: #c2563a; }

.cloud { fill: #fff; opacity: 0.85; }
.far { fill: #b9d6bd; }
.hedge { fill: #4c8553; }
.grass { fill: #8dbd62; }
.mown { fill: #9ac86e; }
.path { fill: #e4d6b8; }

.trunk { fill: none; stroke: #6b5344; stroke-width: 12; stroke-linecap: round; }
.trunk.gum { stroke: #d9cdb8; stroke-width: 10; }
.blossom { fill: #9583d1; }
.blossom.lit { fill: #b1a2e3; }
.gum-leaves { fill: #78a187; }
.flowers { stroke: #f7c9d9; stroke-width: 7; stroke-linecap: round; }

.wall { fill: var(--wall); }
.roof { fill: var(--roof); }
.brick { fill: #a9705a; }
.trim { fill: #fffdf6; }
.shade { fill: #000; opacity: 0.1; }
.seam { stroke: #000; stroke-opacity: 0.12; }
.frame, .gable, .glass, .door { fill: none; stroke: #fffdf6; stroke-width: 4; }
.gable { fill: var(--wall); stroke-width: 6; stroke-linejoin: round; }
.glass { fill: #7fa9bd; }
.door { fill: var(--door); }

.cloth { fill: var(--auction-red); }
.flag text { fill: #fff; font-size: 18px; font-weight: 800; text-anchor: middle; }
