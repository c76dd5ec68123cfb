/* The space at the foot is for the zoom buttons. */
svg { display: block; box-sizing: border-box; width: 100%; padding: 0.75rem 1rem 3rem; overflow: visible }

.wire { fill: none; stroke: var(--muted-foreground); stroke-width: 1.25; stroke-linejoin: round }
.wire.lit, .lit .wire { stroke: var(--failing); stroke-width: 2.5 }

.symbol { fill: var(--card); stroke: var(--primary-text); stroke-width: 1.5 }
.word { fill: var(--primary-text); font-size: 11px; font-weight: 700; text-anchor: middle }
.lit .symbol { fill: var(--failing); stroke: var(--failing) }
.lit .word { fill: var(--background) }

.node {
  display: flex;
  align-items: center;
  justify-content: start;
  gap: 7px;
  box-sizing: border-box;
  width: 100%;
  height: 100%;
  padding: 2px 7px;
  border: 1px solid var(--input);
  border-radius: 8px;
  outline-offset: -3px;
  background: var(--card);
  font-size: 13px;
  line-height: 1.18;
  text-align: start;
  white-space: normal;
}

.node:hover { border-color: var(--primary-text) }
.node .stack { --gap: 2px; flex: none; text-align: center }
.gate .node { justify-content: center; background: var(--tint); font-weight: 600; text-align: center }
.selected .node { border: 2.5px solid var(--primary-text) }
.lit .node { border: 2px solid var(--failing); background: var(--failing-tint) }

.name {
  display: -webkit-box;
  overflow: hidden;
  overflow-wrap: anywhere;
  -webkit-box-orient: vertical;
  -webkit-line-clamp: 3;
}

.caption { color: var(--primary-text); fill: var(--primary-text); font-size: 12px; font-weight: 600 }
.repeats { color: var(--muted-foreground); font-size: 11px; font-weight: 600 }
