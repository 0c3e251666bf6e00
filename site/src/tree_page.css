.caption {
  position: relative;
  z-index: 1;
  display: flex;
  flex-wrap: wrap;
  align-items: center;
  justify-content: end;
  gap: 0.3rem 0.6rem;
  padding: 0.7rem 0.9rem 0;
}

.caption p { margin: 0; font-style: italic; }
.stamp-corner { position: absolute; top: 4rem; left: 6%; font-size: clamp(0.7rem, 1.6vw, 1.4rem); pointer-events: none; }

.pencil {
  position: absolute;
  inset: auto 18% 9%;
  margin: 0;
  color: var(--muted-foreground);
  font-size: 1.25rem;
  font-style: italic;
  text-align: center;
  rotate: -1.5deg;
  pointer-events: none;
}

@media (max-width: 900px) {
  .pencil { display: none; }
  .stamp-corner { inset: auto auto 0.6rem 0.9rem; }
}
