div { display: grid; gap: 0.1rem }
dt { color: #cfe3f5 }
dd { display: flex; align-items: center; gap: 0.6rem; margin: 0; font-size: 1.15rem; font-weight: 600 }
dd .badge { background: var(--background) }
