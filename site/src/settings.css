.threshold, .draw-rule { display: flex; flex-wrap: wrap; align-items: center; gap: 0.25rem 0.6rem }
select { width: auto }
.row { --gap: 0.25rem 0.6rem }
input { width: 6rem }

/* A refusal comes or goes as the field is left, so it has room kept for it. Otherwise it would move
   a button from under the pointer in the middle of a click. */
#threshold-advice { min-height: 2lh; margin: 0.3rem 0 0; font-size: 0.875rem }
#threshold-advice:not(.danger) { color: var(--muted-foreground) }

@media (width < 26rem) {
  #threshold-advice { min-height: 3lh }
}
