.case { display: grid; grid-template-columns: minmax(0, 1fr); align-items: start; gap: 2.5rem; margin-top: 2rem }
.evidence { gap: 2.5rem }
.openings > ul + h2 { margin-top: 2rem }
.openings > p { margin-top: 0.5rem }
.openings li { gap: 0 0.5rem }

@media (width < 30rem) {
  .openings li > .muted { flex-basis: 100%; padding-inline-start: 2.625rem }
}

@media (width >= 60rem) {
  .case { grid-template-columns: minmax(0, 1fr) 22rem }
  .actions { order: 1 }
}
