.so-far { --gap: 0.4rem; background: var(--tint) }
.risk { font-size: 2rem; font-weight: 700; letter-spacing: -0.02em; line-height: 1.15 }

ul { margin: 0; padding: 0; list-style: none }
li { margin: 0; overflow-wrap: anywhere }
