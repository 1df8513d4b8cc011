.reckoning { display: grid; gap: 1rem; padding: 1.5rem; animation: arrive .45s both }
hgroup { padding-bottom: .8rem; border-bottom: 3px double; text-align: center }
hgroup p, h3 { color: var(--faded-ink); font-size: .75rem; font-weight: 400; letter-spacing: .14em; text-transform: uppercase }
h2 { font-size: 2.1rem; font-style: italic; font-weight: 700 }
ul { display: grid; gap: .7rem; margin: 0; padding: 0; list-style: none }
li { display: flex; align-items: center; gap: .8rem; margin: 0; line-height: 1.25 }
footer { display: flex; flex-wrap: wrap; align-items: center; justify-content: center; gap: .8rem }
