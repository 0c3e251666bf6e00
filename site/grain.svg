<svg xmlns="http://www.w3.org/2000/svg" width="480" height="480">
  <filter id="fibers" x="0" y="0" width="1" height="1">
    <feTurbulence type="fractalNoise" baseFrequency="0.7" numOctaves="2" stitchTiles="stitch"/>
    <feColorMatrix values="0 0 0 0 0.35  0 0 0 0 0.22  0 0 0 0 0.08  0.26 0 0 0 -0.09"/>
  </filter>
  <filter id="foxing" x="0" y="0" width="1" height="1">
    <feTurbulence type="fractalNoise" baseFrequency="0.011" numOctaves="4" stitchTiles="stitch"/>
    <feColorMatrix values="0 0 0 0 0.55  0 0 0 0 0.33  0 0 0 0 0.08  0.36 0 0 0 -0.17"/>
  </filter>
  <rect width="480" height="480" filter="url(#fibers)"/>
  <rect width="480" height="480" filter="url(#foxing)"/>
</svg>
