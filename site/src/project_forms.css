form { max-width: 40rem }
.client-and-year { display: grid; grid-template-columns: 1fr 7rem; gap: 1rem }
.team { display: grid; gap: 0.375rem }
