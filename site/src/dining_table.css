svg { display: block; width: 100%; height: auto; overflow: visible; pointer-events: none }

/* --stretch makes the whole table that many times as tall, by lengthening just its legs. */
.legs { fill: #b98548; transform-origin: 0 130px; scale: 1 calc((var(--stretch, 1) * 160 - 130) / 30); transition: scale 0.9s }
.drape { fill: var(--drape, #8fbfba); transition: fill 0.3s }
.cloth { fill: var(--cloth, #eef5f0); transition: fill 0.3s }
.streak { fill: #ff7a62; animation: appear 0.6s }
.falling { animation: fall 0.7s linear backwards }

@keyframes appear {
  from { opacity: 0 }
}

/* A slice has no size until its turn comes. It turns over in the air, and squashes a little as it lands. */
@keyframes fall {
  from { translate: 0 -62px; scale: 0; rotate: -50deg }
  25% { translate: 0 -54px; scale: 1.4 -1.4 }
  60% { translate: 0 -26px; scale: 1.25 1.25 }
  82% { translate: 0 0; scale: 1.12 0.8 }
  91% { translate: 0 -2px; scale: 0.97 1.04 }
}
