.step { display: grid; grid-template-columns: minmax(0, 1fr); gap: .7rem; animation: arrive .35s both }
header { display: flex; align-items: baseline; justify-content: space-between; gap: 1rem }
header button { flex: none; font-size: .9rem }
h2 { color: var(--pencil); font-size: 1.15rem; font-style: italic }
.reach { padding: .4rem .8rem; border-left: 4px solid var(--red); background: #a72f2512; font-size: .95rem; line-height: 1.35 }
.missed { border-color: var(--rule); background: none; color: var(--faded-ink) }
.worth { color: var(--faded-ink); font-size: .88rem }
.press { min-height: 2.8rem; font-size: 1.1rem }
