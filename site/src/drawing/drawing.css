/* The padding keeps the cards clear of the zoom buttons. */
.album { position: relative; display: block; width: 100%; height: 100%; padding-bottom: 1.4rem; font-family: var(--font-heading); }
.contents { transition: scale 600ms var(--glide); }

.thread path {
  fill: none;
  stroke: #6b4423;
  stroke-width: 2.4;
  stroke-linecap: round;
  stroke-dasharray: 1 2;
  animation: ink 450ms 400ms ease-out backwards;
}

.note { fill: #6b553d; font-size: 14.5px; font-style: italic; animation: appear 400ms 650ms backwards; }
.change { fill: var(--red-pencil); font-weight: bold; }

@keyframes appear {
  from { opacity: 0; }
}

@keyframes ink {
  from { stroke-dashoffset: 1.05; }
}
