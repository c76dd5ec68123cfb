.group { --gap: 0.6rem; margin-top: 1.75rem }
.assessments { display: grid; gap: 0.6rem; margin: 0; padding: 0; list-style: none }

.card {
  position: relative;
  display: flex;
  flex-wrap: wrap;
  align-items: center;
  justify-content: space-between;
  gap: 0.75rem 2rem;
  margin: 0;
}

.card:hover { border-color: var(--primary-text); background: var(--paper) }

/* The title's link covers its whole card. */
h3 a { color: inherit; font-size: 1.05rem; text-decoration: none; overflow-wrap: anywhere }
h3 a::after { content: ""; position: absolute; inset: 0 }

.standing { display: flex; flex-wrap: wrap; align-items: center; gap: 0.4rem 0.9rem; margin: 0 }
.standing > * { margin: 0 }
.risk { color: var(--primary-text); font-size: 1.6rem; font-weight: 700; letter-spacing: -0.02em }
progress { width: 8rem }
