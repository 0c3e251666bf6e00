.blot { fill: currentColor; fill-opacity: 0.24; stroke: currentColor; stroke-opacity: 0.34; }

.marks, .marks svg { position: absolute; pointer-events: none; }
.marks { inset: 0; overflow: hidden; }

.ring { right: -3%; width: 26%; opacity: 0.2; }
.ring path { fill: none; stroke: #7a4312; stroke-linecap: round; }
.wash { fill: #a8702c; fill-opacity: 0.25; }
.splash { top: 3%; width: 17%; fill: #a8702c; fill-opacity: 0.13; stroke: #7a4312; stroke-opacity: 0.14; stroke-width: 0.5; }

.sprig { bottom: 1%; left: 4%; width: 10%; opacity: 0.6; rotate: 14deg; }
.stem { fill: none; stroke: #6d6a38; stroke-width: 2; }
.leaf { fill: #9aa06a; fill-opacity: 0.75; stroke: #6d7442; stroke-width: 0.9; }
.tape { fill: #fff6d6; fill-opacity: 0.75; stroke: #bfa66f; stroke-opacity: 0.6; }
