.damage { margin-bottom: .6rem; padding: .55rem .8rem; border-left: 4px solid var(--red); background: var(--paper); color: var(--ink) }
