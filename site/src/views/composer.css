fieldset { display: grid; grid-template-columns: repeat(auto-fit, minmax(13rem, 1fr)); gap: .35rem; margin: 0; padding: 0; border: 0 }
legend, .own-words { padding: 0; font-size: 1rem; font-weight: 700 }
legend { margin: 0 }
.maxim { grid-column: 1 / -1; color: var(--faded-ink); font-size: .88rem; line-height: 1.3 }
.maxim i { color: var(--ink) }

.choice { display: flex; align-items: center; gap: .5rem; margin: 0; padding: .4rem .6rem; border: 1px solid var(--rule); font-size: .92rem; font-weight: 400; line-height: 1.2; cursor: pointer }
.choice:hover { border-color: var(--pencil) }
.choice.chosen { border-color: var(--pencil); background: #24509c17 }
.choice input { flex: none; margin: 0 }
.choice small { display: block; color: #2f6b3c; font-size: .78rem; font-style: italic }
.own-words :is(input, small) { font-weight: 400 }
.own-words small { font-size: .82rem }
.own-words input::placeholder { color: #8b8171; font-style: italic }
.names { color: var(--red); font-size: .92rem }
