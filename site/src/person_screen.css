.introduction { display: flex; flex: 1 1 18rem; align-items: center; gap: 1rem }
.portrait { flex: none; width: 4rem; height: 4rem; font-size: 1.4rem }
