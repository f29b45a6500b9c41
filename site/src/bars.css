/* The mound's measurements come from room.css, so that the bars line up with the tables. */
.bars {
  position: absolute;
  inset: 0 calc(var(--mound-left) * 1cqw);
  color: var(--paper);
  font-size: clamp(0.75rem, 1.5cqw, 1rem);
  animation: fade-in 0.6s 0.8s backwards;
}

ol { position: absolute; inset: 0 0 auto; display: flex; height: var(--ground); margin: 0; padding: 0; list-style: none; box-shadow: 0 2px var(--paper) }
li { position: relative; display: flex; flex: 1; align-items: end; margin: 0 }
li.as-bad { --bar: #f2705a; color: #ffc4b8 }

.bar {
  flex: 1;
  height: calc(var(--height) * var(--level-height) * 1cqw);
  margin: 0 1px;
  border-radius: 0.6cqw 0.6cqw 0 0;
  background: var(--bar, #478d8b);
  transform-origin: bottom;
  transition: height 0.9s;
  animation: rise 0.8s 1.1s ease-out backwards;
}

.tick { position: absolute; top: calc(100% + 0.5rem); left: 50%; translate: -50%; line-height: 1.15; text-align: center; white-space: nowrap }
.tick small { display: block; color: inherit; font-size: max(0.85em, 0.75rem) }

/* With two rows, each label has the width of two columns. Only a very long one has to shrink. */
.tick b {
  --width: calc(var(--stack-width) * 1cqw + min(var(--stack-width) * 1cqw, var(--second-row) * 2));
  display: block;
  font: bold min(1.25em, var(--width) * 1.5 / var(--characters)) / 1.2lh var(--font-heading);
}

/* A line leads down from a column to its figures on the second row. */
li:nth-child(even) .tick { margin-top: var(--second-row) }
li:nth-child(even)::after { content: ""; position: absolute; top: calc(100% + 0.35rem); left: 50%; height: var(--second-row); border-left: 1px solid; opacity: 0.5 }

.axis { position: absolute; bottom: 0.6rem; left: 50%; width: 98cqw; margin: 0; translate: -50%; color: #bcd9d5; font-size: 0.9em; text-align: center }

.bracket {
  position: absolute;
  top: 3rem;
  right: 0;
  width: calc(var(--span) * var(--stack-width) * 1cqw);
  height: calc(var(--ground) - 3rem);
  margin: 0;
  border-top: 2px solid #f2705a;
  border-left: 2px dotted #f2705a;
}

/* Its words may reach as far as the room's left wall, and then they wrap. */
.bracket span { position: absolute; right: 0; bottom: calc(100% + 0.3rem); width: calc((98 - var(--mound-left)) * 1cqw); text-align: right }
.bracket strong { color: #ffc4b8; font: bold 1.6em / 1 var(--font-heading) }

.unusual-from {
  position: absolute;
  top: calc(3rem + 2px);
  right: 0;
  width: calc(var(--span) * var(--stack-width) * 1cqw);
  height: calc(var(--ground) + 0.1rem + var(--second-row));
  margin: 0;

  /* The line down its left side stops at the ground if there are two rows, or it would cross them. */
  --line-length: max(var(--ground) - 3rem, 100% - var(--second-row) * 3);
  background: linear-gradient(var(--paper) 0 0) 0 0 / 1px var(--line-length) no-repeat #fffaf01a;
}

/* Its words go under the columns' own, where no table can cover them. If those columns are too
   narrow, the words stick out to the left. */
.unusual-from span {
  position: absolute;
  top: 100%;
  right: 0;
  min-width: 100%;
  padding: 0 0.5em;
  border-radius: 0 0 0.3em 0.3em;
  background: var(--paper);
  color: var(--ink);
  font-weight: bold;
  line-height: 1.5;
  white-space: nowrap;
}

/* High-contrast mode drops backgrounds and shadows, so these are drawn in its own colors instead. */
@media (forced-colors: active) {
  .bar { forced-color-adjust: none; background: color-mix(in srgb, CanvasText, Canvas) }
  .as-bad .bar { background: Highlight }
  ol { box-sizing: content-box; border-bottom: 2px solid }
  .unusual-from::before { content: ""; position: absolute; left: -1px; height: var(--line-length); border-left: 2px solid }
}

@keyframes fade-in {
  from { opacity: 0 }
}

@keyframes rise {
  from { scale: 1 0 }
}
