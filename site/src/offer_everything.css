/* A long list scrolls by itself, so that a refusal stays in sight of the buttons. */
.proposals { max-height: 40dvh; overflow-y: auto }
.proposals p { margin: 0 }
