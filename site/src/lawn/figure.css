.figure { display: block; height: 100%; max-width: 100%; margin-inline: auto; overflow: visible; }

.anh { --skin: #efc7a0; --hair: #23202b; --top: #2f7f86; --legs: #2b3442; --extra: #fff; }
.bruce { --skin: #eab398; --hair: #8d8a86; --top: #4d78bd; --legs: #b59f72; --extra: #8a6238; }
.carla { --skin: #96613f; --hair: #2e1d17; --top: #f0b429; --legs: #96613f; --extra: #fff; }
.dev { --skin: #b98056; --hair: #1d1a1c; --top: #343c58; --legs: #dcd5c4; --extra: #f4f1ea; }
.effie { --skin: #f3d0b8; --hair: #dedce0; --top: #a3519b; --legs: #e2bca3; --extra: #4a3f63; }
.finn { --skin: #f6d3b5; --hair: #c9622b; --top: #d5493c; --legs: #41608c; --extra: #24493c; }

.shadow { fill: #1c3a12; opacity: 0.22; }
.skin { fill: var(--skin); }
.hair { fill: var(--hair); }
.top { fill: var(--top); }
.extra { fill: var(--extra); }
.mouth { fill: #5c2226; }

.legs, .shoes, .arm, .eyes, .smile, .handle, .earrings, .pearls, .curls {
  stroke-linecap: round;
  stroke-linejoin: round;
}
.legs { stroke: var(--legs); stroke-width: 16; }
.shoes { stroke: #352c28; stroke-width: 9; }
.arm { fill: none; stroke: color-mix(in srgb, var(--top) 86%, #000); stroke-width: 12; }
.eyes { stroke: #231a17; stroke-width: 4; }
.smile { fill: none; stroke: #5c2226; stroke-width: 2; }
.curls { stroke: var(--hair); stroke-width: 14; stroke-dasharray: 0 11; }
.band { stroke: #4a3320; stroke-width: 4; }
.stripes { stroke: #fff; stroke-width: 6; }
.earrings { stroke: #ffd75e; stroke-width: 6; }
.pearls { fill: none; stroke: #fff; stroke-width: 4; stroke-dasharray: 0 5; }
.lenses { fill: #1d1a1c; stroke: #1d1a1c; stroke-width: 1.5; }
.spectacles { fill: none; stroke: #6b3f66; stroke-width: 1.6; }

.paddle { translate: 76px 110px; }
.bidding .paddle { translate: 101px 20px; }
.paddle rect { fill: #fffdf6; stroke: var(--ink); stroke-width: 1.5; }
.paddle text { fill: var(--ink); font-size: 20px; font-weight: 800; text-anchor: middle; }
.handle { stroke: #7a5a3a; stroke-width: 4; }

@media (prefers-reduced-motion: no-preference) {
  .figure { transition: translate 120ms; }
  .bidding, .asking { translate: 0 -3%; }
}
