/* In a small window the directions scroll, between the heading and the buttons. The type has a size
   of its own, since a touch screen's is otherwise larger. */
.interval {
  grid-template-rows: repeat(3, auto) minmax(0, 1fr) auto;
  width: min(42rem, 94vw);
  max-width: none;
  max-height: calc(100dvh - 1em);
  border-radius: 0;
  font-size: 0.875rem;
}

.interval h2 { font-size: min(7rem, 16vh) }
.interval .ribbon { font-size: 1em }
.interval button { min-height: 44px }
.trouble { color: var(--gold) }

.interval dl {
  display: grid;
  grid-template-columns: max-content 1fr;
  align-items: baseline;
  gap: 0.5em 1em;
  padding: 0.8em 0;
  overflow-y: auto;
  border-block: 1px solid var(--brass);
  text-align: left;
}

.interval dt { font-size: 0.85em }
.interval dd { margin: 0 }

/* On an upright phone, each direction runs on from its name. */
@media (width < 500px) {
  .interval { padding: 0.9em }
  .interval h2 { font-size: min(5rem, 10vh) }
  .interval button { padding-inline: 0.7em }
  .interval dl { display: block }
  .interval dt, .interval dd { display: inline }
  .interval dt { margin-right: 0.7em }
  .interval dd:not(:last-child)::after { content: ""; display: block; height: 0.5em }
}

/* In a low window, the heading's three parts share a row. */
@media (height < 500px), (width >= 660px) and (height < 600px) {
  .interval {
    grid-template: auto minmax(0, 1fr) auto / repeat(3, auto);
    width: min(46rem, 94vw);
    padding-block: 0.5em;
    font-size: min(0.875rem, 1.85vw);
  }

  .interval > :not(dl) { align-self: center }
  .interval h2 { font-size: 13vh }
  .interval dl { row-gap: 0.15em; padding-block: 0.5em }
  .interval dl, .interval .choices { grid-column: span 3 }
}
