.filters { display: grid; grid-template-columns: minmax(0, 1fr); gap: .75rem }
.filters input { max-width: 26rem }
.chips { display: flex; gap: .4rem; overflow-x: auto; margin: -4px; padding: 4px; scrollbar-width: thin }
.chips button { flex: none; border-radius: 2rem; font-size: .875rem }
.chips button[aria-pressed=true] { background: var(--primary); color: var(--primary-foreground) }

@media (width > 48rem) {
  .chips { flex-wrap: wrap }
}

.total { margin-bottom: .75rem }
.cards {
  display: grid;
  grid-template-columns: repeat(auto-fill, minmax(min(14rem, 44%), 1fr));
  gap: clamp(.75rem, 2vw, 1.25rem);
  padding: 0;
  list-style: none;
}

.post-card {
  position: relative;
  display: flex;
  flex-direction: column;
  margin: 0;
  overflow: hidden;
  border: 1px solid var(--border);
  border-radius: calc(var(--radius) * 1.5);
  background: var(--card);
  transition: box-shadow .15s;
}
.post-card:hover { box-shadow: 0 8px 24px #0002 }
.post-card h2 { margin: 0; font-size: 1.2rem; line-height: 1.25 }
.post-card a { color: inherit; text-decoration: none }

/* The title's link covers the whole card. */
.post-card a::after { content: ""; position: absolute; inset: 0 }

.corner { position: absolute; inset-block-start: .6rem; inset-inline-start: .6rem; background: var(--card) }
.words { display: flex; flex: 1; flex-direction: column; gap: .2rem; padding: .9rem; font-size: .875rem }
.words .muted { margin: 0 }
.facts { display: flex; flex-wrap: wrap; justify-content: space-between; gap: 0 .75rem; margin-top: auto; padding-top: .6rem }
