.card-spot { transition: translate 600ms var(--glide); }
.shadow { fill: #3d260f; opacity: 0.2; }
.paper { fill: #fffaee; stroke: #c9b791; }
.rules { stroke: #b7cddb; }
.heading-rule { stroke: #d98b83; stroke-width: 1.3; }
.heading { font-size: 15px; font-style: italic; fill: #5d4a36; }

.lost { color: #4d2f14; animation: drop 400ms ease-out; }
.lost .paper { fill: #ecd49f; stroke: #b8965a; }
.lost .rules { stroke: #cfb074; }
.lost .heading { fill: #6d5028; }
.tape { fill: #fff6d6; fill-opacity: 0.62; stroke: #bfa66f; stroke-opacity: 0.45; }

.praise { fill: var(--red-pencil); font-size: 15px; font-style: italic; font-weight: bold; }
.ring { fill: none; stroke: var(--red-pencil); stroke-width: 1.5; stroke-linecap: round; opacity: 0.8; }

.lit .paper { stroke: var(--green-ink); stroke-width: 4; }

.remove { cursor: pointer; outline: none; }
.reach { fill: transparent; }
.knob { fill: #fffaee; stroke: #a48650; }
.remove path { stroke: #6d5028; stroke-width: 1.8; stroke-linecap: round; }
.remove:is(:hover, :focus-visible) .knob { fill: var(--red-pencil); stroke: #35251a; stroke-width: 2; }
.remove:is(:hover, :focus-visible) path { stroke: white; }

@keyframes drop {
  from { scale: 1.35; opacity: 0; }
}
