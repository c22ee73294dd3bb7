.people { padding: 0 }
.people li { margin: 0; padding-block: .8rem; border-top: 1px solid var(--border); overflow-wrap: anywhere }
.people li:last-child { padding-bottom: 0 }
.details { display: flex; flex-wrap: wrap; gap: 0 .9rem; font-size: .875rem }
.details span { display: inline-flex; align-items: center; gap: .25rem }
.note { margin-top: .4rem }

.rank {
  display: grid;
  flex: none;
  place-items: center;
  width: 2rem;
  height: 2rem;
  border-radius: 50%;
  background: var(--secondary);
  font-weight: 600;
}
.rank.chosen { background: var(--primary); color: var(--primary-foreground) }
