.week { display: flex; align-items: stretch; gap: 0.15rem }
.week a { display: grid; place-items: center; min-width: 1.75rem; border-radius: var(--radius); color: inherit; text-decoration: none }
.week .day { flex: 1; gap: 0.1rem; padding-block: 0.5rem; border: 1px solid transparent }
.week .day[aria-current] { border-color: var(--primary); background: var(--selected) }
.day small { color: var(--muted-foreground) }
.is-today strong { color: var(--primary-text); text-decoration: underline; text-underline-offset: 0.2em }
.count { min-width: 1.5rem; border-radius: 1rem; font-size: 0.8125rem; text-align: center; color: var(--muted-foreground) }
.count.busy { background: var(--primary); color: var(--primary-foreground); font-weight: 600 }

section { padding-top: 0; border-top: 0 }
.stops { display: grid; gap: 0.75rem; margin: 0; padding: 0; list-style: none }
.stop { display: flex; flex-wrap: wrap; align-items: end; justify-content: space-between; gap: 0.75rem; margin: 0; padding: 1rem }
.stop-facts { display: grid; flex: 1 1 18rem; gap: 0.35rem; min-width: 0; overflow-wrap: anywhere }
.stop-facts p { display: flex; gap: 0.5rem }
.stop-facts p :global(svg) { flex: none; margin-top: 0.2em; color: var(--muted-foreground) }
.stop > .row:empty { display: none }
.times { font: 600 1.125rem var(--font-heading) }
h3 { margin: 0 }
h3 small { font-weight: 400; color: var(--muted-foreground) }
.request { margin: 0 }
.request p { margin: 0 }
