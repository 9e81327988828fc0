footer {
  display: grid;
  gap: 6px;
  padding: 6px max(12px, 50vw - 760px) 10px;
  border-top: 4px double var(--brass);
  background: var(--ink);
  font-variant-numeric: lining-nums tabular-nums;
}

p { margin: 0 }

.ringside {
  display: flex;
  align-items: center;
  gap: 0 28px;
  font-size: 0.95rem;
}

.remark {
  flex: 1;
  color: var(--gold);
  font-size: 1.25rem;
  font-style: italic;
}

/* Beside a forecast a remark may need two lines, which mustn't jog the stage. */
@media (width >= 820px) {
  .remark { line-height: 1 }
}

.census, .clock { color: #d9bf92 }
.census b, .clock b { color: var(--cream) }

/* The tallies change many times a second, and mustn't jog their neighbors. */
.census b {
  display: inline-block;
  min-width: 3ch;
  text-align: right;
}

.almanac {
  display: flex;
  align-items: center;
  gap: 0.7em;
  white-space: nowrap;
}

/* The sunset goes under the time, to make room for the forecast. */
.crowded .clock { line-height: 1; text-align: right }
.crowded .clock b { display: block }
.crowded .clock span { display: none }

.forecast {
  display: flex;
  align-items: center;
  justify-content: center;
  gap: 0.35em;
  min-width: 10.6em;
  padding: 0.15em 0.5em;
  border: 1px solid var(--brass);
  border-radius: var(--radius);
  background: var(--oxblood);
  font-weight: bold;
}

.switches { display: flex }
.switches button { color: var(--gold) }

.tickets {
  display: grid;
  grid-template-columns: repeat(8, minmax(0, 1fr));
  gap: 6px;
}

.ticket {
  display: grid;
  grid-template-columns: auto 1fr;
  align-items: center;
  gap: 0 6px;
  padding: 5px 4px 11px 6px;
  border: 1px solid #84501f;
  border-radius: 4px;
  background:
    linear-gradient(90deg, var(--gold) var(--filled), #160306 0) bottom / 100% 6px no-repeat,
    var(--paper, var(--oxblood));
  color: var(--cream);
  font-size: 1rem;
  line-height: 1.2;
  text-align: left;
  white-space: nowrap;
  cursor: pointer;
  touch-action: manipulation;
  user-select: none;
}

.ticket:hover { filter: brightness(1.2) }

.ticket small {
  color: inherit;
  font-size: 0.8rem;
}

.ticket small span { font-style: italic }

.stub {
  display: grid;
  grid-row: span 2;
  place-items: center;
  width: 26px;
  height: 26px;
  border: 1px solid;
  border-radius: 50%;
  font-weight: bold;
}

.sun, .lit {
  --paper: #a81824;
  border-color: var(--gold);
}

.full {
  --paper: var(--gold);
  color: var(--oxblood);
}

@media (width < 1200px) {
  .ringside { gap: 0 14px; font-size: 0.8rem }
  .remark { font-size: 1rem }
  .ticket { gap: 0 3px; padding: 3px 2px 8px 4px; font-size: 0.8rem }
  .ticket small { grid-column: span 2; font-size: 0.7rem }
  .stub { grid-row: auto; width: auto; height: auto; border: 0 }
}

@media (width < 820px) {
  .ringside { flex-wrap: wrap; justify-content: space-between }
  .remark { flex-basis: 100%; text-align: center }
  .ticket { font-size: 0.72rem }
  .ticket small span { display: block }
  .tickets { gap: 3px }
  footer { padding-inline: 6px }
}

@media (width < 660px) {
  .census { flex-basis: 100%; text-align: center }
  .tickets { grid-template-columns: repeat(4, minmax(0, 1fr)) }
}

/* On a small phone's side, the switches stand beside two lines, over a single row of tickets. */
@media (568px <= width < 820px) and (height < 500px) {
  footer { gap: 3px; padding: 3px 4px 5px }
  .ringside { display: grid; grid-template-columns: 1fr auto auto; gap: 0 8px }
  .remark { grid-column: span 2; line-height: 1.25 }
  .census { line-height: 1; text-align: center }
  .switches { grid-area: 1 / 3 / 3 }
  .tickets { grid-template-columns: repeat(8, 1fr); gap: 2px }
  .ticket { padding-left: 3px }

  /* Her warmth takes two lines, so that its digits can't jog the other tickets. */
  .sun small { width: min-content; white-space: normal }
}
