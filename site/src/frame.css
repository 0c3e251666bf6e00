.frame { position: relative; flex: 1; min-height: 0; }
.frame :global(.zoomable-frame) { background: none; }

/* Nothing glides while the keyboard is on a ×, so it's measured where it will come to rest. */
.frame:has(:global(.remove:focus-visible)) :global(*) { transition: none; }

/* On a phone, the form covers the foot of the window. */
@media (max-width: 900px) {
  .frame :global(.remove) { scroll-margin: 0.5rem 0 12rem; }
}
