ul { margin: .4rem 0; padding: 0; list-style: none; border-top: 1px dotted var(--rule) }
li { display: flex; align-items: center; gap: .2rem .8rem; min-height: 2.6rem; margin: 0; padding-block: .25rem; border-bottom: 1px dotted var(--rule) }
.sentence { flex: 1 }
mark { padding: 0; background: #f7e3a3; color: inherit }
del { color: #7d7464; text-decoration: line-through 2px var(--pencil) }
ins { color: var(--pencil); font: italic 700 1.05rem/1 var(--serif); text-decoration: none }

.marks { display: flex; flex: none; font-family: var(--serif) }
.marks button { min-height: 2rem; padding: 0 .65rem; border: 1px solid var(--pencil); border-radius: 0; background: none; box-shadow: none; color: var(--pencil); font-size: .88rem }
.marks button + button { border-left: 0 }
.marks button:hover { background: #24509c1a }
.marks button[aria-pressed="true"] { background: var(--pencil); color: white }

.signature { --portrait-size: 2.7rem; display: flex; align-items: center; gap: .7rem; font-size: .92rem; line-height: 1.3 }

@media (max-width: 32rem) {
  li { flex-wrap: wrap; justify-content: end; padding-block: .45rem }
  .sentence { flex-basis: 100% }
  .marks button { min-height: 2.3rem; padding-inline: 1rem }
}
