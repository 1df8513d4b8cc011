.tray { --background: var(--paper); --card: var(--paper); display: grid; grid-template-columns: minmax(0, 1fr); gap: .4rem; padding-block: .7rem; overflow-wrap: normal }
header { display: flex; align-items: baseline; justify-content: space-between; gap: 1rem }
h2 { color: var(--pencil); font-size: 1.15rem; font-style: italic }
header p, small { color: var(--faded-ink); font-size: .88rem }
.slips { max-height: min(20rem, 45vh); font-size: .88rem; line-height: 1.25 }
.lines { display: grid }
.lines small { font-size: .82rem; font-weight: 400 }
.slips :is(tr, th, td) { --row-background: var(--paper); background: var(--paper) }
.slips th { font-size: .82rem }
.slips td { padding-block: .3rem }
.last { color: var(--red) }
