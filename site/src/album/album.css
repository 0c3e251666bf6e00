.album { display: block; width: 100%; font-family: var(--font-heading); }
.contents { transition: scale 600ms var(--glide); }

.thread path {
  fill: none;
  stroke: #6b4423;
  stroke-width: 2.4;
  stroke-linecap: round;
  stroke-dasharray: 1 2;
  animation: ink 450ms 400ms ease-out backwards;
}

@keyframes ink {
  from { stroke-dashoffset: 1.05; }
}
