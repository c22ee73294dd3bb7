.welcome { display: grid; gap: 2rem 4rem; align-content: center; min-height: 85dvh }

@media (min-width: 56rem) {
  .welcome { grid-template-columns: minmax(0, 36rem) 24rem; justify-content: center }
  .door { grid-area: 1 / 2 / 3; align-self: center }
  .card .rules { grid-template-columns: repeat(3, 1fr) }
}

.name { color: var(--primary-text); font: 600 1.5rem var(--font-heading) }
.welcome h1 { font-size: clamp(2rem, 4.5vw, 3.1rem); line-height: 1.08 }
.lead { font-size: 1.1rem }

.rules { display: grid; gap: 1.25rem; padding: 0 }
.rules li { margin: 0 }
.rules h2 { font-size: 1.2rem }
.rules li:first-child .emblem { background: var(--gold); color: #2b1d00 }

.questions { display: grid; grid-template-columns: repeat(auto-fit, minmax(min(24rem, 100%), 1fr)); gap: 2rem 4rem }
.questions > div { display: block }
dt { margin-bottom: .3rem; color: inherit; font: 600 1.2rem var(--font-heading) }
dd { margin: 0; color: var(--muted-foreground) }
