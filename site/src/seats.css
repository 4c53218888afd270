.seats {
  display: grid;
  grid-template-columns: repeat(3, 1fr);
  gap: 0.75rem;
  padding: 0;
  list-style: none;
}

li {
  display: flex;
  align-items: center;
  gap: 1rem;
  margin: 0;
  padding: 1.25rem;
  border: 1px dashed var(--input);
  border-radius: var(--radius);
}

li > :global(svg) { font-size: 3rem }

li.taken {
  border: 1px solid color-mix(in srgb, var(--place-color) 35%, transparent);
  background: color-mix(in srgb, var(--place-color) 8%, var(--card));
}

p { color: var(--muted-foreground) }
strong { display: block; font: 500 1.2rem var(--font-heading) }
.taken strong { color: var(--foreground) }

@media (width < 48rem) {
  .seats { grid-template-columns: 1fr; gap: 0.5rem }
  li { padding: 0.75rem 1rem }
  li > :global(svg) { font-size: 2.25rem }
}
