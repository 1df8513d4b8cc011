.notebook { display: grid; grid-template-columns: repeat(auto-fit, minmax(min(100%, 25rem), 1fr)); gap: 1.4rem; padding-top: 1rem }
.sheet { display: grid; grid-template-columns: minmax(0, 1fr); align-content: start; gap: .7rem; font-size: .95rem; line-height: 1.35; overflow-wrap: normal }
.address-book { --background: var(--paper); --card: var(--paper); grid-column: 1 / -1 }
.about-tray { grid-column: 1 / -1 }
h2 { color: var(--pencil); font-size: 1.25rem; font-style: italic }
h3 { font-size: 1rem; font-weight: 700 }
ul { display: grid; gap: .35rem; margin: 0; padding: .6rem 0 0; border-top: 1px dotted var(--rule); list-style: none }
li { display: grid; grid-template-columns: 8.2rem 1fr; gap: .5rem; margin: 0 }
.outcome { color: var(--tone) }
.prices { grid-template-columns: repeat(auto-fit, minmax(14rem, 1fr)); gap: .1rem }
.prices li { grid-template-columns: 2rem 1fr }
.prices b { text-align: right }
