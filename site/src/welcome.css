.welcome { display: grid; grid-template-columns: repeat(auto-fit, minmax(min(22rem, 100%), 1fr)); align-content: center; align-items: center; gap: 1.5rem 3rem; max-width: 62rem; min-height: 100dvh; margin-inline: auto; padding: 1.25rem }
.lineup { display: grid; grid-template-columns: repeat(3, 1fr) }
.lineup :global(.portrait) { width: 100% }
h1 { font-size: clamp(2rem, 5vw, 3rem) }
p { margin: 0; font-size: 1.0625rem }
