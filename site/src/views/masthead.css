.masthead { --portrait-size: 4.2rem; display: flex; flex-wrap: wrap; align-items: center; gap: .5rem 1rem; padding-block: 1rem .6rem }
hgroup { flex: 1 1 13rem }
h1 { margin: 0; color: var(--cream); font-size: clamp(1.6rem, 4.5vw, 2.5rem); font-style: italic; font-weight: 700; line-height: 1.05 }
p { margin: .2rem 0 0; color: var(--gold); font-size: .9rem }
dl { display: flex; gap: 2rem; margin: 0; text-align: right }
dt { color: var(--gold); font-size: .7rem; letter-spacing: .14em; text-transform: uppercase }
dd { margin: 0; font-size: 1.3rem; font-weight: 700; font-variant-numeric: lining-nums }

@media (max-width: 40rem) {
  .masthead { --portrait-size: 3.2rem }
  dl { flex: 1 0 100%; justify-content: space-between }
  dl > :first-child { text-align: left }
  dd { font-size: 1.1rem }
}
