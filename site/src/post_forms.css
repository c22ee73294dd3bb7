.post-form { width: 100%; max-width: 40rem; margin-inline: auto }
.pair { display: grid; grid-template-columns: 1fr 1fr; gap: 1rem }
