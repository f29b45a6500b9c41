.toaster { display: block; width: 100%; border-radius: 1.25rem; background: var(--room) }
.glow { fill: var(--room-light) }
.counter { fill: #e9c895 }
.counter-edge { fill: #d3a566 }
.shadow { fill: #0002 }
.body { fill: var(--jam) }
.chrome { fill: #e3e9e8 }
.dark { fill: var(--ink) }
.shine { fill: none; stroke: #fff6; stroke-width: 7; stroke-linecap: round }
.mouth { fill: none; stroke: var(--ink); stroke-width: 5; stroke-linecap: round; transition: d 0.3s }
.china { fill: var(--paper) }
.rim { stroke: #9cc7c2; stroke-width: 2 }
text { fill: var(--ink); font: bold 22px var(--font-heading); text-anchor: middle }

.waiting { animation: pop-up 0.7s 0.3s cubic-bezier(0.3, 2.4, 0.5, 1) backwards }
.thrown { animation: throw 0.5s linear }

@keyframes pop-up {
  from { translate: 0 11px }
}

@keyframes throw {
  from { translate: var(--from-x) var(--from-y); rotate: -200deg }
  30% { translate: calc(var(--from-x) * 0.68) calc(var(--from-y) - 85px) }
  60% { translate: calc(var(--from-x) * 0.3) calc(var(--from-y) - 80px) }
}
