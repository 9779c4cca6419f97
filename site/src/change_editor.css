.card { align-content: start }
input[type=search] { width: 11rem }
.choices { display: grid; align-content: start; max-height: 12.6rem; overflow-y: auto; margin-inline: -.5rem }
.choices label { margin: 0; padding: .35rem .5rem; border-radius: 6px; font-weight: 400; overflow-wrap: anywhere }
.choices label:hover { background: var(--muted) }
.dropped > span { text-decoration: line-through }

.add-song { display: grid; grid-template-columns: minmax(0, 1fr) minmax(0, 1fr) auto; gap: .5rem }
.add-song > :global([role=alert]) { grid-column: 1 / -1 }
