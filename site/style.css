@import "stet/look";

@palette { color: #f6c244; gray: warm }

:root {
  --ink: #22060a;
  --oxblood: #4d0c14;
  --crimson: #8f1420;
  --scarlet: #d4202a;
  --brass: #b47c26;
  --gold: #f6c244;
  --cream: #fff1cf;
  --font-sans: "Iowan Old Style", "Palatino Linotype", Georgia, "Liberation Serif", serif;
  --radius: 4px;
}

body {
  margin: 0;
  background: var(--ink);
}

.circus {
  display: grid;
  grid-template: minmax(0, 1fr) auto / minmax(0, 1fr);
  height: 100dvh;
  outline: none;
  color: var(--cream);
}

/* On a wide screen, the curtains carry on past the edges of the picture. */
.proscenium {
  position: relative;
  container-type: size;
  overflow: clip;
  background: repeating-linear-gradient(90deg, #3a070e, #74101a 22px, #3a070e 44px);
}

.ribbon {
  margin: 0;
  padding: 0.25em 1.8em;
  background: var(--scarlet);
  color: var(--cream);
  font-size: clamp(0.7rem, min(2.6vh, 2.6vw), 1.5rem);
  font-weight: bold;
  letter-spacing: 0.1em;
  text-transform: uppercase;
  clip-path: polygon(0 0, 100% 0, calc(100% - 0.8em) 50%, 100% 100%, 0 100%, 0.8em 50%);
}
