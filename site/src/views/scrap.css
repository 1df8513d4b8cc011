.scrap { display: grid; align-content: start; gap: .3rem; color: #1c3c78; font-size: .95rem; font-style: italic; line-height: 1.28; break-inside: avoid }
.pasted { position: relative; margin-bottom: .5rem; box-shadow: 0 1px 4px #0005; font-style: normal; rotate: -1deg }
.scrap:nth-child(4n + 2) .pasted { rotate: .9deg }
.scrap:nth-child(5n + 3) .pasted { rotate: .3deg }

/* This is the strip of tape that holds it in. */
.pasted::before { content: ""; position: absolute; top: -.6rem; left: 42%; width: 4.2rem; height: 1.2rem; background: #fff6d299; box-shadow: 0 0 2px #0004; rotate: -3deg }

.author { --portrait-size: 2.3rem; display: flex; align-items: center; gap: .5rem }
ul { display: grid; gap: .15rem; margin: 0; padding: 0 0 0 .7rem; border-left: 2px solid #1c3c7855; list-style: none; font-size: .9rem }
li { margin: 0 }
b { color: color-mix(in srgb, var(--tone) 78%, black); white-space: nowrap }
.name { white-space: nowrap }
.followed { background: #fff3a8; font-weight: 700; text-decoration: underline }
button { justify-self: start; color: var(--ink); font-size: .85rem; font-style: normal; text-decoration: underline }
.aside { color: #7d2018; font-size: .88rem }

@media print { button { display: none } }
