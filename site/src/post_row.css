li { position: relative; display: grid; grid-template-columns: auto minmax(0, 1fr) auto; gap: .9rem }
.words { display: grid }
a { color: inherit; font: 600 1.15rem/1.25 var(--font-heading); text-decoration: none; overflow-wrap: anywhere }
a:hover { text-decoration: underline }

/* The title's link covers the whole row. */
a::after { content: ""; position: absolute; inset: 0 }

.badges { justify-content: end; max-width: 35vw }
