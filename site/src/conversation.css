.messages { display: grid; gap: .6rem; padding: 0 }
.messages:not(:has(li)) { position: absolute }
li { display: grid; justify-items: start; justify-self: start; gap: .15rem; max-width: 85%; margin: 0 }
li p { margin: 0; padding: .5rem .8rem; border-radius: 1rem; background: var(--secondary) }
.mine { justify-items: end; justify-self: end }
.mine p { background: var(--primary); color: var(--primary-foreground) }
