.counts { display: grid; grid-template-columns: repeat(5, 1fr); gap: 0.75rem; margin-bottom: 1rem }
.counts .card { display: flex; flex-direction: column-reverse; justify-content: flex-end; padding: 0.85rem 1.1rem }
.counts dt { font-size: 0.875rem; font-weight: 400; color: var(--muted-foreground) }
.counts dd { margin: 0; font: 600 2rem/1.2 var(--font-heading) }

/* The app's own words wrap, and their columns keep room for them. What people type gives way. */
.cell { display: grid; gap: 0.1rem; padding-block: 0.4rem; white-space: normal }
.cell > .badge { justify-self: start }
.typed { max-width: 14rem }
.cell small:not(.danger, .primary) { color: var(--muted-foreground) }
.row-link { font-weight: 600 }
.limit { display: flex; flex-wrap: wrap; align-items: center; gap: 0.2rem 0.5rem }
.limit :global(.meter) { width: 100%; max-width: 6rem }

@media (max-width: 40rem) {
  .counts { gap: 0.3rem }
  .counts .card { padding: 0.4rem 0.2rem; border-radius: var(--radius); text-align: center }
  .counts dt { font-size: 0.75rem; line-height: 1.2 }
  .counts dd { font-size: 1.5rem }
  .cell { padding-block: 0 }
}
