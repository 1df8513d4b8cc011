@import "stet/look";

@palette { color: #24509c; gray: warm }

:root {
  --serif: "Iowan Old Style", "Palatino Linotype", Palatino, Georgia, "Liberation Serif", serif;
  --typewriter: "American Typewriter", "Courier New", "Liberation Mono", monospace;
  --font-sans: var(--serif);
  --font-heading: var(--serif);
  --font-size: 17px;
  --radius: 4px;

  --baize: #24433a;
  --cream: #f6eed9;
  --paper: #fffaee;
  --newsprint: #efe8d6;
  --ink: #2a231c;
  --faded-ink: #655a4b;
  --rule: #d5c9ae;
  --pencil: #24509c;
  --red: #a72f25;
  --ochre: #9a5a0c;
  --gold: #f0c35a;
  --lift: 0 1px 2px #0005, 0 6px 18px #0004;
}

html { background: var(--baize); color-scheme: light }
body { background: radial-gradient(120% 70% at 50% 0, #33594c, transparent) no-repeat; color: var(--cream) }
p { margin: 0 }
h2, h3 { margin: 0; color: inherit }

.office { max-width: 76rem; margin-inline: auto; padding: 0 clamp(.7rem, 2.5vw, 1.6rem) 3rem; background: none; color: var(--cream) }
dialog.confirm, .toast { background: var(--paper); color: var(--ink) }
main { padding: 0; outline: none }

[role="tablist"] { --foreground: var(--gold); gap: 1.6rem; margin: 0; border: 0; box-shadow: inset 0 -1px #f6eed933 }
[role="tab"] { color: #f6eed9c0; font-size: 1rem }
[role="tab"]:hover, [role="tab"][aria-selected="true"] { color: var(--cream) }
[role="tabpanel"] { margin: 0; padding: 0 }
:is([role="tab"], .quiet, .onward):focus-visible { outline: 2px solid var(--gold) }

/* Papers lie on the left of the desk, and the map stays in view on the right. */
.spread { display: grid; grid-template-columns: minmax(0, 1.08fr) minmax(0, 1fr); align-items: start; gap: 1.1rem 1.8rem; padding-top: 1rem }
.spread > * { grid-column: 1 }
.spread > aside { grid-area: 1 / 2 / span 4; position: sticky; top: .8rem; justify-self: center; width: 100%; max-width: max(26rem, calc((100vh - 8rem) * 1.08)) }
.papers { display: grid; grid-template-columns: minmax(0, 1fr); gap: 1.1rem }

.lead-in { display: grid; gap: .25rem }
.lead-in h2 { color: var(--gold); font-size: 1.4rem; font-style: italic }

/* A sheet is any piece of paper on the desk. */
.sheet { padding: 1rem 1.3rem; background: var(--paper); color: var(--ink); box-shadow: var(--lift); overflow-wrap: anywhere }
.typed { font-family: var(--typewriter); font-size: .88rem; line-height: 1.45 }

.onward { justify-self: center; min-height: 2.7rem; padding-inline: 1.6rem; border: 0; border-radius: 2rem; background: var(--gold); box-shadow: var(--lift); color: var(--ink); font-weight: 700 }
.onward:hover { background: #f8d680 }

/* A lesser button that lies on the baize, and not on paper. */
.quiet { border: 1px solid #f6eed966; border-radius: 2rem; background: none; box-shadow: none; color: var(--cream) }
.quiet:hover { background: #f6eed91f }

/* Each outcome has one colour, wherever it appears. */
.outcome.mended { --tone: #2c6e3b }
.outcome.passed_on { --tone: var(--ochre) }
.outcome.unchanged { --tone: #5c6470 }
.outcome.worsened { --tone: var(--red) }
.outcome.exposed { --tone: #7a2a78 }

@keyframes arrive { from { opacity: 0; translate: 0 1rem } }

@media (max-width: 56rem) {
  .spread { grid-template-columns: minmax(0, 1fr); gap: 1.1rem }
  .spread > aside { grid-area: auto; position: static; max-width: 40rem }
}

@media (prefers-reduced-motion: reduce) {
  * { animation: none !important; transition: none !important }
}

@media print {
  html, body { background: none }
  .masthead, [role="tablist"] { display: none !important }
}
