.stats { grid-template-columns: repeat(3, 1fr); gap: 1rem }

/* A title can be long, so the star has a row to itself. */
.star { grid-column: 1 / -1 }
.star dd { font-size: 1.25rem; white-space: normal; overflow-wrap: anywhere }
