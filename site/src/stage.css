/* The picture fills the stage's height. Where that makes it too wide, it slides to follow the cat. */
canvas, .purr {
  --width: calc(100cqh * 16 / 9);
  --spare: calc(100cqw - var(--width));
  --left: clamp(var(--spare), 50cqw - var(--cat-across) * var(--width), 0px);
  position: absolute;
}

canvas {
  left: var(--left);
  width: var(--width);
  max-width: none;
  height: 100cqh;
  cursor: pointer;
  touch-action: none;
}

@container (aspect-ratio > 16 / 9) {
  canvas, .purr { --left: calc(var(--spare) / 2) }
}

/* It stands just over her hat, and in front of any bill. */
.purr {
  top: calc(var(--cat-down) * 100cqh - 12.5cqh);
  left: calc(var(--left) + var(--cat-across) * var(--width));
  z-index: 1;
  width: max-content;
  margin: 0;
  font-size: 11cqh;
  translate: -50% -100%;
  pointer-events: none;
  animation: swell 0.15s ease-out, tremble 0.17s ease-in-out infinite alternate;
}

@keyframes swell {
  from { scale: 0.3 }
}

@keyframes tremble {
  from { rotate: -4deg }
  to { rotate: 4deg }
}

@media (prefers-reduced-motion: reduce) {
  .purr { animation: none }
}

/* For the curtain call it shrinks instead, and hangs in a gold frame before the curtains. */
@container (aspect-ratio < 16 / 9) {
  .finale {
    --width: 100cqw;
    top: 50cqh;
    height: calc(var(--width) * 9 / 16);
    translate: 0 -50%;
    box-shadow:
      0 0 0 2px var(--gold),
      0 0 0 4px var(--ink),
      0 0 0 6px var(--gold),
      0 0 3em 1em var(--ink);
  }
}
