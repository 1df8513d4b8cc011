.waiting { position: relative; rotate: -.4deg; animation: arrive .45s both }
.waiting:nth-of-type(2) { rotate: .5deg; background: #eef3f7; animation-delay: .08s }
.waiting:nth-of-type(3) { rotate: -.2deg; background: #fbeeea; animation-delay: .16s }
footer { --portrait-size: 2.7rem; display: flex; align-items: center; gap: .7rem; margin-top: .7rem }
footer p { display: grid; flex: 1; line-height: 1.2 }
small { color: var(--faded-ink) }
.begun { position: absolute; top: -.6rem; right: 1rem; padding: 0 .6rem; background: var(--gold); box-shadow: 0 1px 2px #0005; font-size: .88rem; font-weight: 700; rotate: 2deg }
.to-tray { justify-self: start; color: var(--cream); font-size: .92rem }
