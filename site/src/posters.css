.poster {
  display: grid;
  justify-items: center;
  gap: 0.6em;
  padding: 1.4em 1.6em;
  border: 0.4em double var(--gold);
  background:
    radial-gradient(transparent, rgb(34 6 10 / 0.7)),
    repeating-conic-gradient(at 50% 28%, #74121d 0 7.5deg, #5a0d17 0 15deg);
  box-shadow: 0 0 0 0.3em var(--ink), 0 1em 3em rgb(0 0 0 / 0.6);
  color: var(--cream);
  line-height: 1.25;
  text-align: center;
}

.poster > * { margin: 0 }

button {
  height: auto;
  padding: 0.55em 1.3em;
  border: 1px solid var(--gold);
  background: var(--ink);
  color: var(--gold);
  font-size: 1.1em;
  font-weight: bold;
}

button.primary {
  background: var(--gold);
  color: var(--ink);
}

.starring { color: inherit; font-style: italic }

/* It stands to one side, so that the rehearsal can be seen beside it. */
.playbill {
  position: absolute;
  top: 51%;
  left: 47%;
  width: 36em;
  max-width: none;
  padding-block: 1em;
  outline: none;
  font-size: min(2.2cqh, 1.38cqw);
  translate: 0 -50%;
}

h1 { font-size: 6.8em }

.lead-in {
  display: block;
  margin-bottom: 0.2em;
  font-size: 0.45em;
}

.playbill .ribbon { font-size: 1em }
.playbill button { justify-self: center }
.playbill h1 { margin-block: 0.02em 0.06em }

.name {
  color: var(--gold);
  font-size: 1.9em;
  font-weight: bold;
  letter-spacing: 0.06em;
  line-height: 0.9;
  text-transform: uppercase;
}

ol {
  display: grid;
  grid-template-columns: repeat(3, 1fr);
  gap: 1em;
  padding: 0.7em 0;
  border-block: 1px solid var(--brass);
  list-style: none;
}

li { margin: 0 }

li b, dt {
  display: block;
  color: var(--gold);
  font-weight: bold;
  letter-spacing: 0.1em;
  text-transform: uppercase;
}

.small-print { font-size: 0.9em }

@container (aspect-ratio < 1) {
  .playbill {
    top: 4cqh;
    left: 50%;
    width: 29em;
    gap: 0.5em;
    padding-inline: 0.6em;
    font-size: min(1.75cqh, 3.3cqw);
    translate: -50% 0;
  }

  h1 { font-size: 5.8em }
  .name { font-size: 1.7em }
}

/* A phone on its side gets less lettering, so that the instructions can be read. */
@container (height < 500px) and (aspect-ratio > 1) {
  .playbill {
    left: 39%;
    grid-template-columns: auto 1fr;
    align-items: center;
    gap: 0.45em 1em;
    width: 38em;
    padding: 0.6em 1em;
    font-size: min(3.35cqh, 1.56cqw);
  }

  .playbill > :not(button, .small-print) { grid-column: span 2 }
  .playbill .ribbon, .titles { display: none }
  .playbill h1 { display: flex; align-items: center; gap: 0.2em; font-size: 3.8em }
  .lead-in { margin: 0; font-size: 0.7em }
  .name { font-size: 1.4em }
  ol { padding-block: 0.4em }
}

/* In a small window the directions scroll, between the heading and the buttons. The type has a size
   of its own, since a touch screen's is otherwise larger. */
.interval {
  grid-template-rows: repeat(3, auto) minmax(0, 1fr) auto;
  width: min(42rem, 94vw);
  max-width: none;
  max-height: calc(100dvh - 1em);
  border-radius: 0;
  font-size: 0.875rem;
}

.interval h2 { font-size: min(7rem, 16vh) }
.interval .ribbon { font-size: 1em }
.interval button { min-height: 44px }
.trouble { color: var(--gold) }

dl {
  display: grid;
  grid-template-columns: max-content 1fr;
  align-items: baseline;
  gap: 0.5em 1em;
  padding: 0.8em 0;
  overflow-y: auto;
  border-block: 1px solid var(--brass);
  text-align: left;
}

dt { font-size: 0.85em }
dd { margin: 0 }

.choices {
  display: flex;
  flex-wrap: wrap;
  justify-content: center;
  gap: 0.6em;
}

/* On an upright phone, each direction runs on from its name. */
@media (width < 500px) {
  .interval { padding: 0.9em }
  .interval h2 { font-size: min(5rem, 10vh) }
  .interval button { padding-inline: 0.7em }
  dl { display: block }
  dt, dd { display: inline }
  dt { margin-right: 0.7em }
  dd:not(:last-child)::after { content: ""; display: block; height: 0.5em }
}

/* In a low window, the heading's three parts share a row. */
@media (height < 500px), (width >= 660px) and (height < 600px) {
  .interval {
    grid-template: auto minmax(0, 1fr) auto / repeat(3, auto);
    width: min(46rem, 94vw);
    padding-block: 0.5em;
    font-size: min(0.875rem, 1.85vw);
  }

  .interval > :not(dl) { align-self: center }
  .interval h2 { font-size: 13vh }
  .interval dl { row-gap: 0.15em; padding-block: 0.5em }
  .interval dl, .interval .choices { grid-column: span 3 }
}

.curtain-call {
  display: flex;
  flex-wrap: wrap;
  align-items: center;
  justify-content: center;
  gap: 0.8em 2.2em;
  padding: 0.9em;
  font-size: clamp(0.7rem, min(2.3vh, 3.8vw), 1.3rem);
}

.curtain-call .choices { display: grid; flex: none; grid-template-columns: auto auto }
.curtain-call h2 { font-size: 6em }
.curtain-call p { margin: 0.2em 0 }
.curtain-call .ribbon { display: inline-block; padding-block: 0.1em; font-size: 1em }
.curtain-call button { padding-inline: 0.8em }
.curtain-call button:first-child:nth-last-child(3) { grid-column: span 2 }

/* On a wide screen it's all one row, which leaves the picture its height. */
@media (aspect-ratio > 3 / 2) and (width > 760px) {
  .curtain-call { flex-wrap: nowrap; column-gap: 1.6em }
  .curtain-call h2 { flex: none }
}

.summary {
  color: var(--gold);
  font-size: 1.25em;
  font-weight: bold;
}
