@import "stet/look";

@palette { color: #1d6a8a; gray: warm }

:root {
  --radius: 0.75rem;
  --font-size: 15px;
  --font-heading: "Iowan Old Style", Charter, "Bitstream Charter", Georgia, serif;
}

h1 { font-size: 2.125rem }
h2 { font: 600 1.375rem/1.25 var(--font-heading) }
hgroup, dialog { overflow-wrap: anywhere }
hgroup p { max-width: none }
.flow > section { border-top: 0 }
.card :is(p, header) { margin: 0 }
.typed { overflow: hidden; text-overflow: ellipsis }
.portrait { width: 7rem; height: auto; flex: none }

.sign-in { width: 100%; max-width: 24rem; margin-inline: auto }
.sign-in button { width: 100% }
.signed-out { visibility: hidden }
.sign-in-again { width: 26rem; border: 0; background: none; box-shadow: none }
.sign-in-again[open] { display: grid; gap: 1rem }
.sign-in-again > .row { order: -1 }
.sign-in-again::backdrop { background: var(--background) }

.wide-form { max-width: none }
.short-form { max-width: 28rem }
input[role=combobox] { width: 100% }
.field-grid { display: grid; grid-template-columns: 1fr 1fr; gap: 1rem; align-items: start }

/* Radio buttons that are big enough for a wet thumb. */
.tiles { display: flex; flex-flow: row wrap; gap: 0.5rem }
.tiles label { flex: 1 1 auto; padding: 0.65rem 0.75rem; border: 1px solid var(--border); border-radius: var(--radius); cursor: pointer }
.tiles label:has(:checked) { border-color: var(--primary); background: var(--selected) }
.tiles .field-error { flex-basis: 100% }

/* The parts of a card. */
.eyebrow { font: 600 0.8125rem var(--font-sans); color: var(--muted-foreground) }
.headline { font: 600 1.5rem/1.2 var(--font-heading) }
.facts { display: flex; flex-wrap: wrap; gap: 0.75rem 2rem; margin: 0 }
.facts dt { font-size: 0.8125rem; font-weight: 400; color: var(--muted-foreground) }
.facts dd { margin: 0; font-weight: 600 }
.note { margin: 0; padding: 0.75rem 1rem; border: 0; border-radius: var(--radius); background: var(--muted); color: inherit; white-space: pre-line; overflow-wrap: anywhere }
.card-grid { display: grid; grid-template-columns: repeat(auto-fit, minmax(min(24rem, 100%), 1fr)); gap: 0.75rem }

.meter { display: block; width: 100%; height: 0.55rem; border-radius: 1rem; overflow: hidden }
.meter::-webkit-progress-bar { height: 100% }
.meter::-webkit-progress-value { height: 100%; background: var(--mark) }
.meter::-moz-progress-bar { background: var(--mark) }
.meter.success { --mark: var(--success-mark) }
.meter.warning { --mark: var(--warning-mark) }
.meter.danger { --mark: var(--destructive) }
.dog-card > .button { margin-top: auto }
.booking { margin-top: auto; padding-top: 0.9rem; border-top: 1px solid var(--border) }
/* The dashes set a request apart from a booking. */
.request { --gap: 0.5rem; padding: 0.9rem 1rem; border: 1px dashed var(--muted-foreground); border-radius: var(--radius); overflow-wrap: anywhere }

.history td.wrap { overflow-wrap: anywhere }
/* On a phone the table expects one button in a row, and its margins would make two overlap. */
.history td button.icon { margin-inline: 0 }

.brand { min-width: 0; white-space: nowrap }
/* A tablet's header hasn't room for both these icons and the business's name. */
@media (48rem < width <= 60rem) {
  .shell > header nav svg { display: none }
}

.diary-link { position: relative }
.to-answer { min-width: 1.25rem; padding-inline: 0.3rem; border-radius: 1rem; background: var(--primary); color: var(--primary-foreground); font-size: 0.75rem; font-weight: 600; line-height: 1.25rem; text-align: center }

@media (max-width: 48rem) {
  .to-answer { position: absolute; top: 0; left: calc(50% + 0.4rem) }
}
