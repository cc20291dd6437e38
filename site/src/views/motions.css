.motion, .amendment { display: grid; gap: 0.75rem; container-type: inline-size }
.motion { padding: 1.1rem 1.25rem; border: 1px solid var(--border); border-radius: 12px; background: var(--card) }
.amendment { padding: 0.8rem 1rem; border-inline-start: 3px solid var(--business); border-radius: 0 8px 8px 0; background: var(--muted) }

p, h3, dl, dd { margin: 0 }
hgroup p { font-size: 0.82rem; color: var(--muted-foreground) }
hgroup b, .main-question { font-size: 0.82rem; font-weight: 700; color: var(--business) }
h3 { font: 700 1.4rem/1.3 var(--font-minutes); overflow-wrap: anywhere }
.amendment h3 { font-size: 1.2rem }

.vote { display: grid; grid-template-columns: 12.5rem 1fr; gap: 0.75rem 1.5rem; align-items: center }
.chamber { width: 100%; max-width: 15rem; justify-self: center }
.chamber text { font: 600 15px var(--font-sans); fill: var(--muted-foreground) }
.findings { display: grid; gap: 0.6rem }
.tally { font-size: 1rem }
.reasoning { font: italic 0.97rem/1.4 var(--font-minutes) }

.names { display: grid; grid-template-columns: max-content 1fr; gap: 0.3rem 0.9rem; font-size: 0.84rem; align-items: start }
.names dt { display: flex; gap: 0.45rem; align-items: center; font-weight: 600; color: var(--foreground) }
.names span { white-space: nowrap }

@container (width < 38rem) { .vote { grid-template-columns: 1fr } }
@container (width < 24rem) {
  .names { grid-template-columns: 1fr }
  .names dd { padding-inline-start: 1.8rem }
}
