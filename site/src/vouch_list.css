.vouch { display: grid; grid-template-columns: minmax(0, 1fr); gap: 0.5rem; padding-block: 1rem }
.row:empty { display: none }
