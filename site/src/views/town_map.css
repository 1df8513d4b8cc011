.town-map { margin: 0; padding: .5rem .5rem 0; background: var(--paper); color: var(--ink); box-shadow: var(--lift) }
.map { display: block; width: 100%; outline: 1px solid var(--rule) }

.plot { --pin: var(--paper); --on-pin: var(--faded-ink); outline: none; cursor: help }
.halo { fill: transparent; transition: fill .3s }
.plot:is(.inspected, :focus-visible) .halo { stroke: var(--ink); stroke-width: 1.5; stroke-dasharray: 4 3 }
.pin > path { fill: var(--pin); stroke: #4a3b2e; stroke-width: .9; transition: fill .3s }
.envelope rect { fill: var(--red); stroke: var(--paper); stroke-width: 1.2 }
.envelope path { fill: none; stroke: var(--paper); stroke-width: 1.4; stroke-linejoin: round }
.legend svg { display: inline }
.pin-symbol { color: var(--on-pin); font-size: 16px }
.pin-symbol text { fill: currentColor; font-size: 18px; font-weight: 700; text-anchor: middle }

.writer { --pin: var(--pencil); --on-pin: white; --window: #ffe27a }
.writer .halo { fill: #24509c40 }
.sure { --pin: #f5b120; --on-pin: var(--ink); --window: #ffe27a }
.sure .halo { fill: #f9bd2c99 }
.possible { --pin: #fdeab3; --on-pin: var(--ink) }
.possible .halo { fill: #f9bd2c40 }
.outcome.plot { --pin: var(--tone); --on-pin: white; --window: #ffe27a }
.outcome .halo { fill: color-mix(in srgb, var(--tone) 30%, transparent) }
.legend .outcome { color: var(--tone); font-weight: 700 }
.trail { fill: none; stroke: var(--ochre); stroke-width: 2.5; stroke-dasharray: 1 6; stroke-linecap: round }
.ruled_out:not(.inspected) :is(.home, .pin) { opacity: .33 }
.home, .pin { transition: opacity .3s }

figcaption { display: grid; align-items: center; min-height: 4.6rem; padding: .3rem .4rem; color: var(--ink); font-size: .88rem; line-height: 1.35 }
p { margin: 0 }
.person-card { display: flex; align-items: center; gap: .7rem }
.legend { color: var(--faded-ink); font-size: .82rem; text-align: center }
.legend ul { display: flex; flex-wrap: wrap; justify-content: center; gap: 0 .8rem; margin: .2rem 0 0; padding: 0; list-style: none; color: var(--ink) }
