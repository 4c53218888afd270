.board {
  display: grid;
  grid-template-columns: repeat(auto-fit, minmax(min(18rem, 100%), 1fr));
  align-items: start;
  gap: 2rem 1.5rem;
}

.stage { gap: 0.75rem; padding-top: 0.75rem; border-top: 2px solid var(--foreground) }
.stage.ready { border-color: var(--success-mark) }
.stage.on_hold { border-color: var(--warning-mark) }

.guest { position: relative; display: grid; gap: 1rem; padding: 1.125rem }
.guest > *, h3 { margin: 0 }
.guest:hover { border-color: var(--input) }

.who { display: flex; align-items: center; gap: 0.75rem }
.portrait { flex: none; width: 2.75rem; height: 2.75rem; font-size: 1rem }
.emblem { font-size: 2.5rem }
.empty > .emblem { margin-bottom: 1rem; font-size: 4rem }
.footing { padding-top: 0.75rem; border-top: 1px solid var(--border); font-size: 0.8125rem }

h3 { font: 500 1.25rem / 1.2 var(--font-heading) }
h3 > a { color: inherit; text-decoration: none }

/* The name's link covers its whole card. */
h3 > a::after { content: ""; position: absolute; inset: 0 }
