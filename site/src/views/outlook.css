.outlook { padding: .55rem .8rem; border-left: 4px solid var(--tone); background: color-mix(in srgb, var(--tone) 10%, transparent); font-size: .95rem; line-height: 1.35 }
.blown { --tone: var(--red) }
.risky { --tone: #94600a }
.safe { --tone: #2f6b3c }
strong { color: var(--tone) }
ul { --portrait-size: 1.7rem; display: flex; flex-wrap: wrap; gap: .25rem 1rem; margin: .4rem 0 0; padding: 0; list-style: none; font-size: .86rem }
li { display: flex; align-items: center; gap: .35rem; margin: 0 }
