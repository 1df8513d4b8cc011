.winter { --sky: #c5d5df; --hills: #dfe6e6; --ground: #eef0e8; --leaves: #7f9a8a; --road: #ddd2bb }
.spring { --sky: #cfe6ee; --hills: #b2d098; --ground: #d0e2ad; --leaves: #eeb9c4; --road: #f1e6c8 }
.summer { --sky: #b5dcef; --hills: #9dbf79; --ground: #c3d894; --leaves: #5f9450; --road: #f3e6c0 }
.autumn { --sky: #ecdcc0; --hills: #c8b274; --ground: #dfd3a0; --leaves: #cc7435; --road: #f4ead0 }

.sky { fill: var(--sky) }
.hills { fill: var(--hills) }
.ground { fill: var(--ground) }
.river { fill: none; stroke: #9cc3d5; stroke-width: 28 }
.ripples { stroke: #e6f2f6; stroke-width: 1.5; stroke-linecap: round }
.road { fill: none; stroke: var(--road); stroke-width: 22 }
.bridge { fill: none; stroke: #8c8272; stroke-width: 5; stroke-linecap: round }
.trunk { stroke: #6b4f35; stroke-width: 2.5 }
.leaves { fill: var(--leaves); stroke: #4a3b2e; stroke-width: .7 }
.church { fill: #ddd5c2; stroke: #4a3b2e; stroke-linejoin: round }
.slate { fill: #66707c }

text { text-anchor: middle; font-family: var(--serif) }
.street-name { font-size: 12px; font-weight: 700; letter-spacing: .2em; text-transform: uppercase; fill: #5d4d3a }
.river-name { font-size: 13px; font-style: italic; letter-spacing: .08em; fill: #2f5a72 }
