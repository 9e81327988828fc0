/* The shadows stack up into a block shade, as a sign painter would give it. */
.words {
  display: flex;
  flex-wrap: wrap;
  justify-content: center;
  gap: 0.12em 0.17em;
  filter:
    drop-shadow(0.008em 0.008em 0 var(--ink))
    drop-shadow(0.012em 0.014em 0 var(--scarlet))
    drop-shadow(0.012em 0.014em 0 var(--scarlet))
    drop-shadow(0.012em 0.014em 0 var(--ink))
    drop-shadow(-0.012em -0.012em 0 var(--ink));
}

svg {
  flex: none;
  width: auto;
  height: 1em;
  overflow: visible;
  fill: none;
  stroke: var(--gold);
  stroke-width: 2.2;
  stroke-linejoin: round;
}
