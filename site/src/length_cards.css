.offers { display: grid; grid-template-columns: repeat(5, 1fr); gap: 0.75rem }
.offer { position: relative; display: flex; flex-direction: column; gap: 0.75rem; padding: 1rem; text-align: center }
.offer > header { display: grid; justify-items: center; justify-content: center; gap: 0.25rem }
.offer h3 { font: 600 0.9375rem var(--font-sans) }
.offer .badge { position: absolute; top: -0.7rem; left: 0.75rem }
.figures { display: grid; flex: 1; align-content: start; gap: 0.6rem; padding-top: 0.75rem; border-top: 1px solid var(--border) }
.figures strong, .figures small { display: block }
.figures small { color: var(--muted-foreground) }
.gap strong { font: 600 1.3rem/1.3 var(--font-heading); color: var(--primary-text) }
.gap.unknown strong { font-weight: 400; color: var(--muted-foreground) }
.difference, .caution { font-size: 0.8125rem }
.offer > button { width: 100%; margin: 0; padding-inline: 0 }
.chosen { border-color: var(--primary); box-shadow: 0 0 0 1px var(--primary); background: var(--selected) }
.choice { display: flex; align-items: center; justify-content: center; gap: 0.35rem; min-height: 2rem; font-weight: 600; color: var(--primary-text) }

@media (max-width: 60rem) {
  .offers { grid-template-columns: 1fr; gap: 1rem }
  .offer { display: grid; grid-template-columns: 7.5rem 1fr; text-align: start }
  .offer > header { grid-row: span 2; align-content: center }
  .figures { padding: 0; border: 0 }
}
