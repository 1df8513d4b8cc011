.clipping { display: grid; gap: .45rem; padding: .8rem 1rem 1rem; background: var(--newsprint); color: #1f1b17; font-size: .95rem; line-height: 1.32; overflow-wrap: anywhere }
header { display: flex; align-items: baseline; justify-content: space-between; gap: .6rem; padding-bottom: .15rem; border-bottom: 3px double }
header span { font-size: 1.15rem; font-style: italic; font-weight: 700 }
header small { flex: none; color: inherit; font-size: .68rem; letter-spacing: .1em; text-transform: uppercase }
.pen-name { font-variant: small-caps }
/* A signature moves to a line of its own before it wraps, and then wraps ahead of the street. */
.signed { display: inline-block }
.of-street { font-variant: normal; white-space: nowrap }
.printed-reply { white-space: pre-wrap }
.answer { padding-top: .4rem; border-top: 1px solid #1f1b1740 }
