.verdict { display: flex; flex-wrap: wrap; align-items: center; gap: 0.75rem }
.words { display: grid; flex: 1 1 16rem; gap: 0.25rem }
.words > p { max-width: none; margin: 0 }
.verdict > dialog { margin: auto }
