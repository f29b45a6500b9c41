.odds-table :global(tr:has(.own-line)) { --row-background: light-dark(#ffe999, #4a3a10) }
.odds-table :global(td.wrap) { min-width: 5rem }
.own-line { font-weight: bold }

/* A phone has no room for the counts, and the bill has the player's own. */
@media (width < 36rem) {
  .odds-table :global(tr > :nth-child(2)) { display: none }
}
