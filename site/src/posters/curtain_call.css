.curtain-call {
  display: flex;
  flex-wrap: wrap;
  align-items: center;
  justify-content: center;
  gap: 0.8em 2.2em;
  padding: 0.9em;
  font-size: clamp(0.7rem, min(2.3vh, 3.8vw), 1.3rem);
}

.curtain-call .choices { display: grid; flex: none; grid-template-columns: auto auto }
.curtain-call h2 { font-size: 6em }
.curtain-call p { margin: 0.2em 0 }
.curtain-call .ribbon { display: inline-block; padding-block: 0.1em; font-size: 1em }
.curtain-call button { padding-inline: 0.8em }
.curtain-call button:first-child:nth-last-child(3) { grid-column: span 2 }

.summary {
  color: var(--gold);
  font-size: 1.25em;
  font-weight: bold;
}

/* On a wide screen it's all one row, which leaves the picture its height. */
@media (aspect-ratio > 3 / 2) and (width > 760px) {
  .curtain-call { flex-wrap: nowrap; column-gap: 1.6em }
  .curtain-call h2 { flex: none }
}
