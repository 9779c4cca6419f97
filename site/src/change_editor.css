.card { align-content: start }
h2 { overflow-wrap: anywhere }
.whole-change { padding-top: 1rem; border-top: 1px solid var(--border) }
input[type=search] { width: 11rem }
.choices { display: grid; align-content: start; max-height: 12.6rem; overflow-y: auto; margin-inline: -.5rem }
.choice { display: flex; align-items: center; border-radius: 6px }
.choice label { flex: 1; min-width: 0; margin: 0; padding: .35rem .5rem; font-weight: 400; overflow-wrap: anywhere }
.choice:hover { background: var(--muted) }
.dropped > span { text-decoration: line-through }

.add-song { display: grid; grid-template-columns: minmax(0, 1fr) minmax(0, 1fr) auto; gap: .5rem }
.add-song > :global([role=alert]) { grid-column: 1 / -1 }
