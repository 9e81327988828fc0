.announcement {
  --away: -100%;
  position: absolute;
  inset: 0 0 auto;
  display: grid;
  justify-items: center;
  gap: 2.4cqh;
  padding: 5cqh 2cqw 9cqh;
  background: linear-gradient(rgb(34 6 10 / 0.75) 65%, transparent);
  text-align: center;
  pointer-events: none;
  animation: fly 2.8s both;
}

h2 {
  margin: 0;
  font-size: min(27cqh, 17cqw);
}

.puff {
  background: var(--cream);
  color: var(--oxblood);
  font-style: italic;
  letter-spacing: 0;
  text-transform: none;
}

.footlights {
  --away: 100%;
  inset: auto 0 0;
  gap: 1.2cqh;
  padding: 1cqh 2cqw;
  background: linear-gradient(transparent, rgb(34 6 10 / 0.75) 35%);
}

.footlights h2 { font-size: min(17cqh, 17cqw) }
.footlights .ribbon { font-size: clamp(0.6rem, min(2.2cqh, 2.8cqw), 1.3rem) }

@container (aspect-ratio < 1) {
  h2 { font-size: min(17cqh, 26cqw) }
}

@keyframes fly {
  from { translate: 0 var(--away); animation-timing-function: ease-out }
  10%, 88% { translate: 0; animation-timing-function: ease-in }
  to { translate: 0 var(--away) }
}

@media (prefers-reduced-motion: reduce) {
  .announcement { animation: none }
}
