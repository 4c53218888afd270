.verdict { display: flex; flex-wrap: wrap; align-items: center; gap: 0.75rem }
.verdict > p { flex: 1 1 16rem; max-width: none }
.notice { display: block; margin-top: 0.25rem }
