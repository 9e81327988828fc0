/* The picture fills the stage's height. Where that makes it too wide, it slides to follow the cat. */
canvas {
  --width: calc(100cqh * 16 / 9);
  --spare: calc(100cqw - var(--width));
  position: absolute;
  left: clamp(var(--spare), 50cqw - var(--cat-across) * var(--width), 0px);
  width: var(--width);
  max-width: none;
  height: 100cqh;
  cursor: pointer;
  touch-action: none;
}

@container (aspect-ratio > 16 / 9) {
  canvas { left: calc(var(--spare) / 2) }
}
