/* Lengths in the room are in cqw, which are hundredths of its width. A variable that is a plain
   number is in cqw too, and is kept that way so that one can be divided by another. */
.room {
  container-type: inline-size;
  overflow: clip;
  border-radius: clamp(0.6rem, 2vw, 1.25rem);
  background: repeating-conic-gradient(var(--room) 0 25%, #194c4f 0 50%) center top / 5rem 5rem;
}

.floor {
  --across: 4;
  --pitch: calc(98 / var(--across));
  --table-width: calc(var(--pitch) - 2);
  --table-height: calc(var(--table-width) * 2 / 3);
  --row-pitch: calc(var(--table-height) * 1cqw + 1rem);
  position: relative;
  height: calc(12 / var(--across) * var(--row-pitch) + 2.5cqw);
  transition: height 1.2s;
}

.place {
  position: absolute;
  top: 0;
  left: 0;
  display: block;
  width: calc(var(--table-width) * 1cqw);
  min-height: 0;
  padding: 0;
  border: none;
  border-radius: 0.6rem;
  background: none;
  opacity: 1;
  translate: calc(2cqw + mod(var(--seat), var(--across)) * var(--pitch) * 1cqw)
    calc(2cqw + round(down, var(--seat) / var(--across), 1) * var(--row-pitch));
  transition: scale 0.15s;
}

.place:enabled:is(:hover, :focus-visible) { --cloth: white; --drape: var(--butter); scale: 1.04 }
.place:focus-visible { outline: 3px solid var(--paper); outline-offset: 3px }
.place.picked { --drape: var(--jam); --label: #ffd9d1 }
.place.own { --cloth: #fff0b3; --drape: #f0ae12; --label: var(--butter); filter: drop-shadow(0 0 0.6rem #ffcf3fb0) }

.place-card {
  position: absolute;
  top: 80%;
  left: 50%;
  width: max-content;
  max-width: 104%;
  translate: -50%;
  padding: 0.1em 0.9cqw;
  border-radius: 0.3em;
  background: var(--label, var(--paper));
  box-shadow: 0 1px 3px #0006;
  color: var(--ink);
  font: bold clamp(0.66rem, 1.5cqw, 1rem) / 1.35 var(--font-heading);
  text-align: center;
}

.floor.swept {
  --mound-height: 29;
  --widest-stack: 18;
  --headroom: 5.5rem;
  --ground: calc(var(--mound-height) * 1cqw + var(--headroom));
  --stack-width: min(94 / var(--stacks), var(--widest-stack));
  --mound-left: calc(50 - var(--stacks) * var(--stack-width) / 2);

  /* The tallest stack or bar fills the mound's height. A table that would then be too wide for its
     column is drawn smaller, on longer legs, so that the stacks keep to the bars' scale. */
  --level-height: calc(var(--mound-height) / var(--levels));
  --shrink: min(var(--level-height) / var(--table-height), var(--stack-width) * 0.86 / var(--table-width));
  --stretch: calc(var(--level-height) / var(--shrink) / var(--table-height));

  /* This is the height of a second row for the columns' figures, or nothing if the columns are wide
     enough to need just one. */
  --second-row: clamp(0rem, (2.9rem - var(--stack-width) * 1cqw) * 1000, 2.25rem);
  height: calc(var(--ground) + 7.2rem + var(--second-row));
}

/* A table shrinks about its middle, so it's the middle that's put in place. */
.swept .place {
  padding-bottom: calc((var(--stretch) - 1) * var(--table-height) * 1cqw);
  translate: calc((var(--mound-left) + (var(--stack) + 0.5) * var(--stack-width) - var(--table-width) / 2) * 1cqw)
    calc(var(--ground) - ((var(--level) + 0.5) * var(--level-height) + var(--stretch) * var(--table-height) / 2) * 1cqw);
  scale: var(--shrink);
  transition: translate 0.9s cubic-bezier(0.5, -0.15, 0.3, 1.1), scale 0.9s, padding 0.9s;
  transition-delay: calc(var(--seat) * 40ms);
}

.swept .place.own { z-index: 1 }
.swept .place:not(.own) .place-card { display: none }
.swept .own .place-card { top: auto; bottom: 104%; scale: calc(1 / var(--shrink)); transform-origin: bottom; transition: inherit }

@container (width < 40rem) {
  .floor { --across: 3 }
  .floor.swept { --mound-height: 48; --widest-stack: 32; --headroom: 4.6rem }
}
