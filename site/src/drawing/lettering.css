.handwriting path {
  fill: none;
  stroke: currentColor;
  stroke-width: 2.7;
  stroke-linecap: round;
  stroke-linejoin: round;
  stroke-dasharray: 1 2;
  animation: write 500ms ease-out backwards;
}

@keyframes write {
  from { stroke-dashoffset: 1.05; }
}
