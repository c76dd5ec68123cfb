.opinions { display: grid; grid-template-columns: repeat(auto-fit, minmax(min(24rem, 100%), 1fr)); gap: 1rem 2.5rem }
.opinions > .stack { --gap: 2rem; align-content: start; justify-content: start }

ul { display: grid; align-content: start; gap: 0.4rem; margin: 0; padding: 0; list-style: none }
li { display: grid; grid-template-columns: 7.5rem 1fr; gap: 0.75rem; margin: 0 }
li strong { font-variant-numeric: tabular-nums; text-align: end }
q { display: block }

/* Dots that overlap show up darker. */
.dot { opacity: 0.6 }
.middle { position: absolute; bottom: -0.5rem; height: 1.5rem; border-left: 1.5px solid var(--foreground) }
.middle small { position: absolute; bottom: 100%; font-size: 0.7rem; translate: -50% }

.own-figures { max-width: 36rem }
