.chart { display: block; margin: 0; padding-inline-end: 1.75rem }
.lane { display: grid; grid-template-columns: 4.5rem 1fr; align-items: center; font-weight: 600; border-bottom: 1px solid var(--border) }
.track { position: relative; display: flex; align-items: center; height: 3.4rem; font-weight: 400 }
.safe, .swatch { background: color-mix(in oklab, var(--success-mark) 25%, transparent); border-radius: 0.25rem }
.safe { height: 1.2rem }
.swatch { width: 1.5rem; height: 0.8rem }

.spot { position: absolute; display: flex; translate: -50% 0; border-radius: 50% }
.spot.tangled { translate: -50% -0.9rem }
.spot.matted { translate: -50% 0.9rem }
.mark { display: grid; place-items: center; width: 1.2rem; height: 1.2rem; border-radius: 50%; background: currentColor; outline: 2px solid var(--card) }
.mark :global(svg) { width: 0.8rem; height: 0.8rem; color: var(--card); stroke-width: 3.5 }

.axis { border: 0; font-size: 0.8125rem; font-weight: 400; color: var(--muted-foreground) }
.axis .track { height: 2rem }
.tick { position: absolute; translate: -50% 0 }
figcaption { gap: 0.5rem 1.25rem; margin-top: 0.75rem; font-size: 0.8125rem }
.key { display: flex; align-items: center; gap: 0.4rem }
