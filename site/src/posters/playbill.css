/* It stands to one side, so that the rehearsal can be seen beside it. */
.playbill {
  position: absolute;
  top: 51%;
  left: 47%;
  width: 36em;
  max-width: none;
  padding-block: 1em;
  outline: none;
  font-size: min(2.2cqh, 1.38cqw);
  translate: 0 -50%;
}

.playbill h1 { margin-block: 0.02em 0.06em; font-size: 6.8em }

.lead-in {
  display: block;
  margin-bottom: 0.2em;
  font-size: 0.45em;
}

.playbill .ribbon { font-size: 1em }
.playbill button { justify-self: center }

.name {
  color: var(--gold);
  font-size: 1.9em;
  font-weight: bold;
  letter-spacing: 0.06em;
  line-height: 0.9;
  text-transform: uppercase;
}

.playbill ol {
  display: grid;
  grid-template-columns: repeat(3, 1fr);
  gap: 1em;
  padding: 0.7em 0;
  border-block: 1px solid var(--brass);
  list-style: none;
}

.playbill li { margin: 0 }
.playbill li b { display: block }

.small-print { font-size: 0.9em }

@container (aspect-ratio < 1) {
  .playbill {
    top: 4cqh;
    left: 50%;
    width: 29em;
    gap: 0.5em;
    padding-inline: 0.6em;
    font-size: min(1.75cqh, 3.3cqw);
    translate: -50% 0;
  }

  .playbill h1 { font-size: 5.8em }
  .name { font-size: 1.7em }
}

/* A phone on its side gets less lettering, so that the instructions can be read. */
@container (height < 500px) and (aspect-ratio > 1) {
  .playbill {
    left: 39%;
    grid-template-columns: auto 1fr;
    align-items: center;
    gap: 0.45em 1em;
    width: 38em;
    padding: 0.6em 1em;
    font-size: min(3.35cqh, 1.56cqw);
  }

  .playbill > :not(button, .small-print) { grid-column: span 2 }
  .playbill .ribbon, .titles { display: none }
  .playbill h1 { display: flex; align-items: center; gap: 0.2em; font-size: 3.8em }
  .lead-in { margin: 0; font-size: 0.7em }
  .name { font-size: 1.4em }
  .playbill ol { padding-block: 0.4em }
}
