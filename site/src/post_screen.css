.post { display: grid; grid-template-columns: minmax(0, 1fr); gap: 1.5rem 3rem; align-items: start }

@media (min-width: 56rem) {
  .post { grid-template: auto 1fr / minmax(0, 5fr) minmax(0, 6fr) }
  .about { grid-area: 1 / 1 / 3 }
}

/* On a phone, what to do about a closed post comes before its description. */
@media (width < 56rem) {
  .closed .about { order: 1 }
}

.heading { display: grid; gap: .6rem }
.heading > * { margin: 0 }
.facts { display: flex; flex-wrap: wrap; gap: .25rem 1.25rem; padding: 0; color: var(--muted-foreground) }
.facts li { display: flex; align-items: center; gap: .4rem; margin: 0 }
.frame { overflow: hidden; border-radius: calc(var(--radius) * 1.5) }
.frame:has(:global(img)) { --picture-shape: 1; --photo-fit: contain }
.description { font-size: 1.05rem; white-space: pre-line }
