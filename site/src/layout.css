.brand { font-family: var(--font-heading); font-size: 1.15rem; white-space: nowrap }

.own-account { display: flex; align-items: center; gap: 0.5rem; color: inherit; text-decoration: none }
.own-account > .wide-only { max-width: 12rem; overflow: hidden; text-overflow: ellipsis; white-space: nowrap }

.doorway { display: grid; grid-template-columns: 1fr 1fr; min-height: 100dvh }
.doorway > main { place-self: center; width: min(26rem, 100%); padding: 2rem 1.5rem }

.doorway > aside {
  display: grid;
  align-content: center;
  gap: 1.5rem;
  padding: clamp(1.5rem, 6vw, 6rem);
  background: var(--background);
  color: var(--foreground);
}

.doorway > aside > p { max-width: 30rem; margin: 0 }
.emblem { font-size: clamp(2.5rem, 8vw, 6.5rem) }
.motto { font: clamp(1.5rem, 3.4vw, 3rem) / 1.12 var(--font-heading); letter-spacing: -0.02em }

@media (width < 48rem) {
  .doorway { grid-template: auto 1fr / 1fr }
  .doorway > aside { gap: 0.75rem }
  .doorway > main { align-self: start }
}
