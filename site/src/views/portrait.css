.portrait {
  flex: none;
  width: var(--portrait-size, 3rem);
  height: var(--portrait-size, 3rem);
  border-radius: 50%;
  box-shadow: 0 0 0 1px #4a3b2e55;
  stroke: #3a2e24;
  stroke-width: .8;
  stroke-linejoin: round;
  stroke-linecap: round;
}

.skin-0 { --skin: #f6d9c0 }
.skin-1 { --skin: #efc3a2 }
.skin-2 { --skin: #f3cbb8 }
.skin-3 { --skin: #cf9a6f }
.skin-4 { --skin: #a06e4a }
.hair-0 { --hair: #3a2c25 }
.hair-1 { --hair: #7d5232 }
.hair-2 { --hair: #bd6434 }
.hair-3 { --hair: #a39c94 }
.hair-4 { --hair: #e6e2dc }
.cloth-0 { --cloth: #567a5a; --backdrop: #f1dfba }
.cloth-1 { --cloth: #9b4a42; --backdrop: #d5e2d8 }
.cloth-2 { --cloth: #476489; --backdrop: #f1d8c6 }
.cloth-3 { --cloth: #775382; --backdrop: #f0dfa8 }
.cloth-4 { --cloth: #8f7440; --backdrop: #d4e0ea }

.backdrop { fill: var(--backdrop); stroke: none }
.skin { fill: var(--skin) }
.hair { fill: var(--hair) }
.cloth { fill: var(--cloth) }
.collar { fill: #fffaf0 }
.hat { fill: #35302f }
.straw { fill: #e6c878 }
.flower { fill: #f4a7ae }
.cheek { fill: #d9605040; stroke: none }
.eye { fill: #2a211b; stroke: none }
.line { fill: none; stroke-width: 1.1 }
.pearls { fill: none; stroke: #fffaf0; stroke-width: 3; stroke-dasharray: 0 3.6 }
.blue-pencil { stroke: var(--pencil); stroke-width: 2.4 }
