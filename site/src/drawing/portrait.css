.shadow { fill: #3d260f; opacity: 0.22; }
.mount { fill: #fffdf6; stroke: #c9b791; stroke-width: 0.8; }
.backdrop { fill: #cbb48a; }
.coat { opacity: 0.72; }
.eyes, .lines { fill: none; stroke: #3b2a1c; stroke-linecap: round; }
.eyes { stroke-width: 1.9; }
.lines { stroke-width: 0.7; }
.corners { fill: #3b2f27; }
