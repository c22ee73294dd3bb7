li { position: relative; display: grid; grid-template-columns: auto minmax(0, 1fr) auto; gap: .9rem }
.words { display: grid }
a { color: inherit; font: 600 1.15rem/1.25 var(--font-heading); text-decoration: none; overflow-wrap: anywhere }
a:hover { text-decoration: underline }

/* The title's link covers the whole row. */
a::after { content: ""; position: absolute; inset: 0 }

small { white-space: normal; overflow-wrap: anywhere }

@media (width < 36rem) {
  li { grid-template-columns: auto minmax(0, 1fr); row-gap: 0 }
  .badges { grid-column: 2 }

  /* The picture is taller than a short title's words, and mustn't push the badges down. */
  .thumb { grid-row: span 2 }
}
