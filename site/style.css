@import "stet/look";

@palette { color: #24509c; gray: warm }

:root {
  --serif: "Iowan Old Style", "Palatino Linotype", Palatino, Georgia, "Liberation Serif", serif;
  --typewriter: "American Typewriter", "Courier New", "Liberation Mono", monospace;
  --font-sans: var(--serif);
  --font-heading: var(--serif);
  --font-size: 17px;
  --radius: 4px;

  --baize: #24433a;
  --cream: #f6eed9;
  --paper: #fffaee;
  --newsprint: #efe8d6;
  --ink: #2a231c;
  --faded-ink: #655a4b;
  --rule: #d5c9ae;
  --pencil: #24509c;
  --red: #a72f25;
  --gold: #f0c35a;
  --lift: 0 1px 2px #0005, 0 6px 18px #0004;
}

body { background: var(--baize) radial-gradient(120% 70% at 50% 0, #33594c, transparent) no-repeat; color: var(--cream) }
