.lineup { display: grid; grid-template-columns: minmax(0, 13rem) minmax(3rem, 1fr) minmax(0, 15rem) }
.members { grid-column: 1 }
.projects { grid-column: 3 }

small { padding-bottom: 0.25rem; color: var(--muted-foreground) }
ul { margin: 0; padding: 0; list-style: none }

/* lineup.stet gives the lines this much height for each row. */
li { display: grid; grid-template-columns: minmax(0, 1fr); align-items: center; height: 3rem; margin: 0 }

a {
  display: flex;
  align-items: center;
  gap: 0.5rem;
  min-height: 2.25rem;
  padding: 0.2rem 0.75rem;
  border: 1px solid var(--border);
  border-radius: var(--radius);
  background: var(--card);
  color: var(--muted-foreground);
  line-height: 1.2;
  text-decoration: none;
}

a:hover { background: var(--secondary) }
a.counted { border-color: var(--place-color); color: var(--foreground); font-weight: 550 }
a > span { display: -webkit-box; overflow: hidden; -webkit-box-orient: vertical; -webkit-line-clamp: 2 }

.threads { width: 100% }
path { fill: none; stroke: var(--input); stroke-width: 1px; vector-effect: non-scaling-stroke }
path.counted { stroke: var(--place-color); stroke-width: 4px }

@media (width < 48rem) {
  a { padding-inline: 0.5rem; font-size: 0.8125rem }
}
