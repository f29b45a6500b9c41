/* Lengths in the room are in cqw, which are hundredths of its width. */
.room {
  container-type: inline-size;
  overflow: clip;
  border-radius: 1.25rem;
  background: repeating-conic-gradient(var(--room) 0 25%, #194c4f 0 50%) center top / 5rem 5rem;
}

.floor {
  --across: 4;
  --pitch: calc(98cqw / var(--across));
  --table-width: calc(var(--pitch) - 2cqw);
  --row-pitch: calc(var(--table-width) * 2 / 3 + 1rem);
  position: relative;
  height: calc(12 / var(--across) * var(--row-pitch) + 2.5cqw);
}

.place {
  position: absolute;
  top: 0;
  left: 0;
  display: block;
  width: var(--table-width);
  min-height: 0;
  padding: 0;
  border-radius: 0.6rem;
  background: none;
  opacity: 1;
  translate: calc(2cqw + mod(var(--seat), var(--across)) * var(--pitch))
    calc(2cqw + round(down, var(--seat) / var(--across), 1) * var(--row-pitch));
  transition: scale 0.15s;
}

.place:enabled:is(:hover, :focus-visible) { --cloth: white; --drape: var(--butter); scale: 1.04 }
.place:focus-visible { outline: 3px solid var(--paper); outline-offset: 3px }
.place.picked { --drape: var(--jam); --label: #ffd9d1 }
.place.own { --cloth: #fff0b3; --drape: #f0ae12; --label: var(--butter); filter: drop-shadow(0 0 0.6rem #ffcf3fb0) }

.place-card {
  position: absolute;
  top: 80%;
  left: 50%;
  translate: -50%;
  padding: 0.1em 0.6em;
  border-radius: 0.3em;
  background: var(--label, var(--paper));
  box-shadow: 0 1px 3px #0006;
  color: var(--ink);
  font: bold clamp(0.66rem, 1.5cqw, 1rem) / 1.35 var(--font-heading);
  white-space: nowrap;
}

@container (width < 40rem) {
  .floor { --across: 3 }
}
