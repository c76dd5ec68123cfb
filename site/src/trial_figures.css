.trial {
  display: flex;
  flex-wrap: wrap;
  gap: 0.75rem 2.5rem;
  margin: 0;
  padding: 1rem 1.25rem;
  border-radius: var(--radius);
  background: var(--sea);
  color: white;
  print-color-adjust: exact;
}
