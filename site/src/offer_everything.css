/* A long list scrolls by itself, so that a refusal stays in sight of the buttons. */
.proposals { margin-block: 0; max-height: 40dvh; overflow-y: auto }
.proposals p { margin: 0 }
