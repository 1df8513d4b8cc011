.building, .frontage { stroke: #4a3b2e; stroke-width: 1; stroke-linejoin: round }
.wall-0 { --wall: #f7ecd4 }
.wall-1 { --wall: #edc9b4 }
.wall-2 { --wall: #ecd9a0 }
.wall-3 { --wall: #d3dcd8 }
.wall-4 { --wall: #dba888 }
.roof-0 { --roof: #a9573f }
.roof-1 { --roof: #66707c }
.roof-2 { --roof: #bd9a55 }
.wall { fill: var(--wall) }
.roof { fill: var(--roof) }
.chimney { fill: #94503b }

/* The map lights the windows of anyone who is reading. */
.window { fill: var(--window, #7f97a3); transition: fill .3s }

.baker { --paint: #c2473a }
.grocer { --paint: #3f8558 }
.joiner { --paint: #b07c43 }
.potter { --paint: #4f7fa8 }
.teacher { --paint: #74508a }
.doctor { --paint: #2c2c33 }
.paint { fill: var(--paint) }
.stripes { stroke: #fff8e8; stroke-width: 3.2 }
.brass { fill: #eec451; stroke-width: .6 }

.animal { stroke: #3a2e24; stroke-width: .6; stroke-linejoin: round }
.cat { fill: #2e2a2a }
.dog { fill: #a56a35 }
.parrot { fill: #e0452f }
.hens { fill: #fffdf5 }
.perch { fill: none; stroke-width: 1.2 }
.comb { fill: #d23b2c; stroke: none }

.flowers path { stroke: #35703c; stroke-width: 1.4 }
.flowers circle { fill: #8a4a1f; stroke: #ffd23f; stroke-width: 2.6 }
.cloud { fill: #565d6b }
.rain { stroke: #44668f; stroke-width: 1.2; stroke-linecap: round }
