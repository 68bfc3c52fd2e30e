.late-stops label { flex-basis: 100%; min-width: 0 }
.stop-times { display: grid; justify-items: start; gap: 0.15rem; min-width: 0; overflow-wrap: anywhere }
.behind { display: grid; justify-items: start; gap: 0.5rem }
.behind p { margin: 0 }
/* Her own delay reaches the diary before its reply does. */
form[aria-busy] .behind { display: none }
