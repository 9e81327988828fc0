/* The picture fills the stage's height. Where that makes it too wide, it slides to follow the cat. */
canvas {
  --width: calc(100cqh * 16 / 9);
  --spare: calc(100cqw - var(--width));
  position: absolute;
  left: clamp(var(--spare), 50cqw - var(--cat-across) * var(--width), 0px);
  width: var(--width);
  max-width: none;
  height: 100cqh;
  cursor: pointer;
  touch-action: none;
}

@container (aspect-ratio > 16 / 9) {
  canvas { left: calc(var(--spare) / 2) }
}

/* For the curtain call it shrinks instead, and hangs in a gold frame before the curtains. */
@container (aspect-ratio < 16 / 9) {
  .finale {
    --width: 100cqw;
    top: 50cqh;
    height: calc(var(--width) * 9 / 16);
    translate: 0 -50%;
    box-shadow:
      0 0 0 2px var(--gold),
      0 0 0 4px var(--ink),
      0 0 0 6px var(--gold),
      0 0 3em 1em var(--ink);
  }
}
