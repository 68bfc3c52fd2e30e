.counts { display: grid; grid-template-columns: repeat(5, 1fr); gap: 0.75rem; margin-bottom: 1rem }
.counts .card { display: flex; flex-direction: column-reverse; justify-content: flex-end; padding: 0.85rem 1.1rem }
.counts dt { font-size: 0.875rem; font-weight: 400; color: var(--muted-foreground) }
.counts dd { margin: 0; font: 600 2rem/1.2 var(--font-heading) }

.cell { display: grid; justify-items: start; gap: 0.1rem; padding-block: 0.4rem }
.cell > * { max-width: 14rem; overflow: hidden; text-overflow: ellipsis }
.cell > .time-left { max-width: none; white-space: normal }
.cell small:not(.danger, .primary) { color: var(--muted-foreground) }
.row-link { font-weight: 600 }
.limit { display: grid; grid-template-columns: 6rem auto; align-items: center; gap: 0.5rem }

@media (max-width: 40rem) {
  .counts { gap: 0.3rem }
  .counts .card { padding: 0.4rem 0.2rem; border-radius: var(--radius); text-align: center }
  .counts dt { font-size: 0.75rem; line-height: 1.2 }
  .counts dd { font-size: 1.5rem }
  .cell { padding-block: 0 }
}
