canvas {
  --width: calc(100cqh * 16 / 9);
  position: absolute;
  left: calc((100cqw - var(--width)) / 2);
  width: var(--width);
  max-width: none;
  height: 100cqh;
}
