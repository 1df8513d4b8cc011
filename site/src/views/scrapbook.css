/* The dots down the left edge are the holes that the binding goes through. */
.scrapbook {
  display: grid;
  grid-template-columns: minmax(0, 1fr);
  gap: 1.2rem;
  margin-top: 1rem;
  padding: 1.5rem 1.8rem 2.2rem 3.2rem;
  border-radius: 2px 10px 10px 2px;
  background: radial-gradient(circle at 1.1rem 2rem, var(--baize) .3rem, transparent .34rem) 0 0 / 2.2rem 4rem repeat-y, #dfc9a0;
  box-shadow: var(--lift);
  color: var(--ink);
}

header { display: flex; flex-wrap: wrap; align-items: center; justify-content: space-between; gap: .5rem 1rem }
h2 { font-size: 1.6rem; font-style: italic }
label { display: flex; align-items: center; gap: .6rem }
.blank { padding-block: 4rem; font-size: 1.1rem; font-style: italic; text-align: center }

.figures { display: grid; grid-template-columns: repeat(auto-fit, minmax(6rem, 1fr)); gap: .6rem; margin: 0; padding-block: .7rem; border-block: 1px solid #2a231c40; text-align: center }
.figures div { display: flex; flex-direction: column-reverse; justify-content: start }
dt { color: inherit; font-size: .88rem; line-height: 1.2 }
dd { margin: 0; font-size: 1.9rem; font-weight: 700; font-variant-numeric: lining-nums; line-height: 1.15 }

.scraps { display: grid; grid-template-columns: repeat(auto-fill, minmax(min(100%, 18rem), 1fr)); gap: 2.2rem 2rem; margin-top: .6rem }

.bundle { width: 40rem; max-width: calc(100vw - 1rem); padding: 1.1rem; border: 0; background: var(--baize); color: var(--cream) }
.bundle header { flex-wrap: nowrap }
.bundle h2 { color: var(--gold); font-size: 1.2rem }

@media (max-width: 40rem) {
  .scrapbook { padding: 1.1rem .9rem 1.6rem; background: #dfc9a0 }
}

footer { display: flex; flex-wrap: wrap; justify-content: center; gap: .7rem; margin-top: 1.2rem }

@media print {
  .scrapbook { padding: 0; background: none; box-shadow: none }
  label, footer { display: none }
}
