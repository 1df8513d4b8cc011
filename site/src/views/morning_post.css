.lead-in { grid-template-columns: 1fr auto; align-items: center; gap: 1rem }
.summary { display: grid; gap: .7rem; animation: arrive .35s both }
.sales { display: block; margin: 0; font-size: .9rem; font-variant-numeric: lining-nums tabular-nums }
.sales div { display: flex; justify-content: space-between; gap: 1rem }
dt { color: inherit; font-weight: inherit }
small { color: var(--faded-ink) }
dd { flex: none; margin: 0; color: #2c6e3b; font-weight: 700 }
.loss { color: var(--red) }
.net { margin-top: .2rem; padding-top: .2rem; border-top: 1px solid var(--ink); font-weight: 700 }
