.giving { display: flex; flex-wrap: wrap; align-items: start; gap: 0.75rem }
.giving label { display: flex; align-items: center; gap: 0.5rem; white-space: nowrap }
.giving input { width: 4.5rem }
.cancel { border: 1px solid var(--input) }
