@import "stet/look";

@palette { color: #f6c244; gray: warm }

:root {
  --ink: #22060a;
  --oxblood: #4d0c14;
  --crimson: #8f1420;
  --scarlet: #d4202a;
  --brass: #b47c26;
  --gold: #f6c244;
  --cream: #fff1cf;
  --font-sans: "Iowan Old Style", "Palatino Linotype", Georgia, "Liberation Serif", serif;
  --radius: 4px;
}

body {
  margin: 0;
  background: var(--ink);
}

.circus {
  display: grid;
  grid-template: minmax(0, 1fr) auto / minmax(0, 1fr);
  height: 100dvh;
  outline: none;
  color: var(--cream);
}

/* On a wide screen, the curtains carry on past the edges of the picture. */
.proscenium {
  position: relative;
  container-type: size;
  overflow: clip;
  background: repeating-linear-gradient(90deg, #3a070e, #74101a 22px, #3a070e 44px);
}

.ribbon {
  margin: 0;
  padding: 0.25em 1.8em;
  background: var(--scarlet);
  color: var(--cream);
  font-size: clamp(0.7rem, min(2.6vh, 2.6vw), 1.5rem);
  font-weight: bold;
  letter-spacing: 0.1em;
  text-transform: uppercase;
  clip-path: polygon(0 0, 100% 0, calc(100% - 0.8em) 50%, 100% 100%, 0 100%, 0.8em 50%);
}

/* These are what the playbill, the interval and the curtain call share. */
.poster {
  display: grid;
  justify-items: center;
  gap: 0.6em;
  padding: 1.4em 1.6em;
  border: 0.4em double var(--gold);
  background:
    radial-gradient(transparent, rgb(34 6 10 / 0.7)),
    repeating-conic-gradient(at 50% 28%, #74121d 0 7.5deg, #5a0d17 0 15deg);
  box-shadow: 0 0 0 0.3em var(--ink), 0 1em 3em rgb(0 0 0 / 0.6);
  color: var(--cream);
  line-height: 1.25;
  text-align: center;
}

.poster > * { margin: 0 }

.poster button {
  height: auto;
  padding: 0.55em 1.3em;
  border: 1px solid var(--gold);
  background: var(--ink);
  color: var(--gold);
  font-size: 1.1em;
  font-weight: bold;
}

.poster button.primary {
  background: var(--gold);
  color: var(--ink);
}

.poster .starring { color: inherit; font-style: italic }

.poster .catchword {
  color: var(--gold);
  font-weight: bold;
  letter-spacing: 0.1em;
  text-transform: uppercase;
}

.poster .choices {
  display: flex;
  flex-wrap: wrap;
  justify-content: center;
  gap: 0.6em;
}
