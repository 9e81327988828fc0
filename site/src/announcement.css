/* The front hoops hang just below 55% of the picture's height. */
.announcement {
  --away: -100%;
  position: absolute;
  inset: 0 0 auto;
  display: grid;
  justify-items: center;
  gap: 2.4cqh;
  max-height: 55cqh;
  padding: 5cqh 2cqw 9cqh;
  background: linear-gradient(rgb(34 6 10 / 0.75) 65%, transparent);
  text-align: center;
  pointer-events: none;
  animation: fly 2.8s both;
}

h2 {
  margin: 0;
  font-size: min(27cqh, 17cqw);
}

.puff {
  background: var(--cream);
  color: var(--oxblood);
  font-style: italic;
  letter-spacing: 0;
  text-transform: none;
}

/* A cat on an upstage ring leaves just under a quarter of the picture free, below her paws. */
.footlights {
  --away: 100%;
  --ribbon-type: clamp(0.6rem, min(2.2cqh, 2.8cqw), 1.3rem);
  inset: auto 0 0;
  gap: 1cqh 1.5cqw;
  padding: 0 2cqw 1cqh;
  background: linear-gradient(transparent, rgb(34 6 10 / 0.75) 35%);
}

.footlights .ribbon { font-size: var(--ribbon-type); line-height: 1.25 }

/* The lettering gets the height that the two ribbons leave. */
.footlights h2 { font-size: min(21cqh - 3.5 * var(--ribbon-type), 17cqw) }

/* On a wide stage the ribbons stand beside it, so that it can still tower. */
@container (aspect-ratio > 3 / 2) {
  .footlights {
    --ribbon-type: clamp(0.7rem, 2.2cqh, 1.3rem);
    grid-template-columns: 1fr max-content 1fr;
    align-items: center;
    padding-bottom: 2cqh;
  }

  .footlights h2 { font-size: min(20cqh, 10cqw) }
  .footlights .ribbon { justify-self: end; text-wrap: balance }
  .footlights .puff { justify-self: start }
}

/* On an upright stage it may take two lines, which have to fit between the ribbons. */
@container (aspect-ratio < 1) {
  h2 { font-size: min(17cqh, 26cqw, 21cqh - 1.4rem) }
}

/* Where room is short, the headline goes on alone. */
@container (height < 260px) or (width < 340px) or ((width < 660px) and (aspect-ratio > 3 / 2)) {
  .announcement .ribbon { display: none }
  .footlights { grid-template-columns: none }
}

@keyframes fly {
  from { translate: 0 var(--away); animation-timing-function: ease-out }
  10%, 88% { translate: 0; animation-timing-function: ease-in }
  to { translate: 0 var(--away) }
}

@media (prefers-reduced-motion: reduce) {
  .announcement { animation: none }
}
