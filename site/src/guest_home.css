.progress { display: grid; justify-items: center; gap: 2rem; padding: clamp(2rem, 6vw, 4rem) 1.5rem; text-align: center }
.progress hgroup { display: grid; gap: 0.5rem }
.emblem { font-size: clamp(4rem, 14vw, 8rem) }
.steps { display: grid; gap: 0.75rem; padding-inline-start: 1.25rem }
.list small { white-space: normal }
.own-project { flex-wrap: wrap; row-gap: 0.5rem }
.own-project > div { flex: 1 1 22rem }
.asking { flex-basis: 100% }
