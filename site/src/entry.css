.entry { display: grid; grid-template-columns: 1fr 1fr; gap: 1.5rem 3rem; align-items: center; margin-top: 3vh }
form { display: grid; gap: 0.9rem; min-width: 0; max-width: none }
h2 { font-size: clamp(2rem, 4.6vw, 3.4rem); line-height: 1.05 }
hgroup p { margin-top: 0.8rem; font-size: 1.1rem }
textarea { min-height: 4.5rem; max-height: 12rem; font: 1.15rem/1.5 var(--font-figures); letter-spacing: 0.14em; overflow-wrap: anywhere }
#advice { margin-top: -0.5rem; font-size: 0.875rem; overflow-wrap: anywhere }
#advice:not(.danger) { color: var(--muted-foreground) }
.add-win { background: var(--butter); border-color: #d9a514; color: var(--ink) }
.add-draw { background: #a5570c; border-color: #6e3507; color: var(--paper) }
.add-loss { background: #5a3218; border-color: #3b2010; color: var(--paper) }
button.primary { justify-self: stretch; min-height: 3.25rem; font-size: 1.15rem }
form :global(.examples), form :global(.earlier) { --gap: 0.3rem 0.8rem; font-size: 0.9rem }

@media (width < 52rem) {
  .entry { grid-template-columns: 1fr; margin-top: 0 }
  form { order: 1 }
  hgroup p { font-size: 1rem }
}
