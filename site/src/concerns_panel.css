.concern {
  display: grid;
  gap: 0.5rem;
  padding: 0.875rem;
  border-radius: var(--radius);
  background: var(--warning-soft);
}

.concern > * { margin: 0 }
