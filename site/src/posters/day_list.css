.days {
  display: grid;
  grid-column: 1 / -1;
  grid-template-columns: 1fr 1fr;
  gap: 0.45em;
  width: 100%;
}

.day {
  position: relative;
  display: grid;
  align-content: center;
  gap: 0;
  min-height: 4.3em;
  padding: 0.25em 0.3em;
  border: 1px solid var(--brass);
  border-radius: var(--radius);
  background: var(--oxblood);
  color: var(--cream);
  font: inherit;
  cursor: pointer;
}

/* The whole card is the radio button. */
.day input {
  position: absolute;
  inset: 0;
  width: 100%;
  height: 100%;
  margin: 0;
  opacity: 0;
  cursor: inherit;
}

.day:not(.closed):hover { filter: brightness(1.2) }
.day:has(:focus-visible) { outline: 2px solid var(--cream); outline-offset: 1px }

b {
  color: var(--gold);
  letter-spacing: 0.08em;
  text-transform: uppercase;
}

i, small { color: inherit; font-size: 0.92em }
small { font-weight: bold }
small :global(svg) { width: 0.9em; height: 0.9em; margin-right: 0.3em; vertical-align: -0.08em }

.chosen {
  border-color: var(--gold);
  background: var(--cream);
  box-shadow: inset 0 0 0 0.2em var(--gold);
  color: var(--oxblood);
}

.chosen b { color: #a81824 }

.closed {
  border-style: dashed;
  border-color: #84501f;
  background: rgb(34 6 10 / 0.75);
  color: #c4a67c;
  cursor: not-allowed;
}

.closed b { color: inherit }
