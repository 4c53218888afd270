.case { display: grid; grid-template-columns: minmax(0, 1fr); align-items: start; gap: 2.5rem }
.evidence { gap: 2.5rem }
.openings > p { margin-top: 0.5rem }

@media (width >= 60rem) {
  .case { grid-template-columns: minmax(0, 1fr) 22rem }
  .actions { order: 1 }
}
