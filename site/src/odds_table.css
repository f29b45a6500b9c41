.odds-table :global(tr:has(.own-line)) { --row-background: light-dark(#ffe999, #4a3a10) }
.odds-table :global(td.wrap) { min-width: 5rem; overflow-wrap: anywhere }
.own-line { font-weight: bold }
