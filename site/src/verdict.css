.verdict {
  display: flex;
  flex-wrap: wrap;
  align-items: center;
  justify-content: space-between;
  gap: 1.5rem 3rem;
  padding: clamp(1.25rem, 4vw, 2.25rem);
  border-radius: calc(var(--radius) * 1.5);
  background: var(--sea);
  color: white;
  print-color-adjust: exact;
}

.headline h2 { font-size: 1.05rem; font-weight: 500 }
.figure { margin: 0; font-size: clamp(2.25rem, 7vw, 3.75rem); font-weight: 700; letter-spacing: -0.03em; line-height: 1.15 }
.in-full { color: #cfe3f5 }

dl { display: grid; grid-template-columns: auto; gap: 0.9rem; margin: 0 }

.blocked .stack { --gap: 0.4rem }
