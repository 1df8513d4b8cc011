.step { display: grid; grid-template-columns: minmax(0, 1fr); gap: .7rem; animation: arrive .35s both }
header { display: flex; align-items: baseline; justify-content: space-between; gap: 1rem }
header button { flex: none; font-size: .9rem }
h2 { color: var(--pencil); font-size: 1.15rem; font-style: italic }
.worth { color: var(--faded-ink); font-size: .88rem }
.press { min-height: 2.8rem; font-size: 1.1rem }
