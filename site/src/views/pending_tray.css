.tray { --background: var(--paper); --card: var(--paper); display: grid; grid-template-columns: minmax(0, 1fr); gap: .4rem; padding-block: .7rem; overflow-wrap: normal }
header { display: flex; flex-wrap: wrap; align-items: baseline; justify-content: space-between; gap: 0 1rem }
h2 { color: var(--pencil); font-size: 1.15rem; font-style: italic }
header p, small { color: var(--faded-ink); font-size: .88rem }
.slips { max-height: min(20rem, 45vh); font-size: .88rem; line-height: 1.25 }
.lines { display: grid }
.lines small { font-size: .82rem; font-weight: 400 }
.slips :global(:is(tr, th, td)) { background: var(--paper) }
.slips :global(th) { font-size: .82rem }

/* Beside the map, the cells shrink so that none is out of sight, and the name's has the most room. */
@media (min-width: 56rem) {
  .slips :global(td) { min-width: 0; padding-block: .3rem }
  .slips :global(td:first-child) { width: 42% }
}

.last { color: var(--red) }
