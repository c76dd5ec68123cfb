details { margin: 0; padding: 0; border: 0; border-top: 1px solid var(--border) }
details:last-child { border-bottom: 1px solid var(--border) }
details > :global(.opinions) { margin-block: 0.5rem 1rem; padding: 1rem; border-radius: var(--radius); background: var(--paper) }

summary { display: grid; grid-template-columns: 1fr auto; align-items: center; gap: 0 1rem; padding: 0.5rem 0 }
summary::after { grid-area: 1 / 2 }
.label { display: flex; flex-wrap: wrap; align-items: center; gap: 0.25rem 0.5rem }
.outcome { font-variant-numeric: tabular-nums; font-weight: 400 }
.track { position: relative; grid-column: 1 / -1; height: 2rem }
.legend { --gap: 0.25rem 1.25rem; justify-content: center; max-width: none; margin: 0; font-size: 0.85rem }

@media (width >= 56rem) {
  summary { grid-template-columns: 24rem 1fr 11.5rem auto; padding: 0 }
  summary::after { grid-area: 1 / 4 }
  .track { grid-column: auto; align-self: stretch; height: auto; min-height: 2.9rem }
  .outcome { text-align: end }
  .legend { padding-inline: 22rem 11rem }
}

.safer, .riskier { position: absolute; top: calc(50% - 0.55rem); height: 1.1rem; print-color-adjust: exact }
.safer { border-radius: 4px 0 0 4px; background: light-dark(#5b9bd0, #4f8fc4) }
.riskier { border-radius: 0 4px 4px 0; background: light-dark(#e8823c, #e8904f) }

.line { position: absolute; inset-block: 0 }
.key::before { content: ""; margin-inline-end: 0.4rem }
.line.median, .key.median::before { border-left: 1.5px solid var(--foreground) }
.line.target, .key.target::before { border-left: 2px dashed var(--destructive) }
