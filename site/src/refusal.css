.quote { white-space: pre }
samp { font: 1.1em var(--font-figures) }
mark { padding: 0 0.15em; border-radius: 0.2em; background: var(--butter); color: var(--ink); font-weight: bold }
