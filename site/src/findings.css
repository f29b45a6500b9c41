.findings { display: grid; grid-template-columns: minmax(0, 5fr) minmax(0, 7fr); gap: 2rem 3rem; align-items: start; margin-top: 0.75rem }
.tally { color: var(--muted-foreground); text-align: center }
.tally strong { color: var(--foreground) }
.lifted { filter: drop-shadow(0 4px 8px #5a321833); rotate: -0.7deg }
.notes { display: grid; grid-template-columns: minmax(0, 1fr); gap: 2rem }
section { display: grid; grid-template-columns: minmax(0, 1fr); gap: 0.6rem }
h3 { margin: 0; font-size: 1.5rem }
p { margin: 0 }

@media (width < 52rem) {
  .findings { grid-template-columns: minmax(0, 1fr) }
  .lifted { rotate: none }
}
