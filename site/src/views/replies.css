article { display: grid; gap: .45rem; font-size: .97rem; line-height: 1.38; animation: arrive .45s both }
article:nth-of-type(3n) { background: #eef3f7 }
article:nth-of-type(3n + 2) { background: #fbeeea }

/* Where there isn't room for both, the stamp goes under the name, and doesn't squeeze it. */
header { display: flex; flex-wrap: wrap; align-items: center; gap: .4rem .7rem; line-height: 1.2; overflow-wrap: normal }
header div { flex: 1 1 7.5rem }
h3 { font-size: 1.05rem; font-weight: 700 }
small { color: var(--faded-ink); font-size: .84rem }
.stamp { flex: none; margin-left: auto; padding: .15rem .45rem; border: 3px double; color: var(--tone); font: 700 .78rem var(--typewriter); letter-spacing: .06em; text-transform: uppercase; rotate: 5deg }
.complaint { --tone: var(--ochre) }
.cancellation { --tone: var(--ink) }

/* The reader has cut the advice out of the paper and pasted it in. */
blockquote { justify-self: start; margin: .1rem 0 .1rem .8rem; padding: .3rem .7rem; border: 0; background: var(--newsprint); box-shadow: 0 1px 2px #0004; color: inherit; font-size: .9rem; font-weight: 700; white-space: pre-wrap; rotate: -.6deg }
footer { display: flex; flex-wrap: wrap-reverse; align-items: baseline; gap: 0 1rem; font-style: italic }
.closing { margin-left: auto; color: var(--pencil); text-align: right }
