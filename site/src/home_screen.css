.assessments {
  display: grid;
  grid-template-columns: repeat(auto-fill, minmax(min(20rem, 100%), 1fr));
  gap: 1rem;
  margin: 0;
  padding: 0;
  list-style: none;
}

.card { position: relative; display: flex; flex-direction: column; gap: 0.25rem; margin: 0 }
.card:hover { border-color: var(--primary-text); background: var(--paper) }

/* The title's link covers its whole card. */
h3 a { color: inherit; font-size: 1.05rem; text-decoration: none; overflow-wrap: anywhere }
h3 a::after { content: ""; position: absolute; inset: 0 }

.standing { display: grid; gap: 0.4rem; margin-top: auto; padding-top: 0.75rem }
.risk { color: var(--primary-text); font-size: 1.75rem; font-weight: 700; letter-spacing: -0.02em }
progress { width: 100% }
