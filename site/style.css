@import "stet/look";

@palette { color: #2f6f8f; gray: warm; buttons: ink }

:root {
  --font-heading: "Iowan Old Style", "Palatino Linotype", Palatino, Georgia, "Liberation Serif", serif;
  --font-size: 15px;
  --radius: 8px;
  --background: light-dark(#fbf9f4, #191715);
}

/* These are the colors of the first, second and third vouch, wherever they're drawn. */
.place-0 { --place-color: light-dark(#d9502e, #ee6f4d) }
.place-1 { --place-color: light-dark(#d6971a, #ecb746) }
.place-2 { --place-color: light-dark(#2f6f8f, #5aa3c7) }

h1 { font-size: clamp(1.8rem, 4vw, 2.4rem); font-weight: 500; line-height: 1.15 }
h2 { font: 500 1.45rem / 1.25 var(--font-heading) }
main { overflow-wrap: anywhere }
.list > li { align-items: center }

@media (width >= 48rem) {
  tbody td { height: 3.5rem }
}

/* Text that someone typed keeps its line breaks. */
.written { max-width: 44rem; white-space: pre-line }
.quote { font: 1.1rem / 1.45 var(--font-heading) }

.signed-out { visibility: hidden }
.sign-in-again { width: 26rem; border: 0; background: none; box-shadow: none }
.sign-in-again[open] { display: grid; gap: 1rem }
.sign-in-again > .row { order: -1 }
.sign-in-again::backdrop { background: var(--background) }
