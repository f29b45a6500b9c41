.bill {
  padding: 1.5rem clamp(1rem, 3vw, 1.75rem) 2.25rem;
  background: light-dark(white, var(--paper));
  color: var(--ink);
  font: 0.9rem/1.55 var(--font-figures);

  /* This tears the bottom edge into a zigzag. */
  mask: conic-gradient(from -45deg at bottom, black 90deg, transparent 0) 50% / 16px 100%;
}

h3 { margin: 0; font-size: 1.6rem; text-align: center }
h4 { margin: 0 0 0.25rem; font: inherit }
dl { display: block; margin: 0 }
.bill > dl, .recurrence { margin-top: 0.75rem; padding-top: 0.75rem; border-top: 1px dashed #a3917c }
dl > div { display: flex; flex-wrap: wrap; column-gap: 1rem }
dt, dd { color: inherit; font: inherit }
dd { margin: 0 0 0 auto; text-align: right }
.sum { font-weight: bold }

.stamp {
  width: fit-content;
  margin: 1.25rem auto 0;
  padding: 0.05em 0.6em;
  border: 5px double;
  border-radius: 0.3em;
  color: #1f7370;
  font-size: 1.7rem;
  font-weight: bold;
  letter-spacing: 0.12em;
  text-transform: uppercase;
  rotate: -5deg;
}

.stamp.unusual { color: #c8402f }
.stamp.cant-tell { color: #6f6052 }
