.category-lines { padding-block: .25rem }
ul { margin: 0 }
li { display: grid; grid-template-columns: minmax(0, 1fr) minmax(0, 13rem) auto minmax(0, 13rem) 2rem; gap: .25rem 1rem; align-items: center }
li > :global(svg) { color: var(--muted-foreground) }
.standing { display: flex; flex-wrap: wrap; gap: .1rem .6rem; align-items: center; font-variant-numeric: tabular-nums }
.standing > span:first-child { min-width: 4.2rem }

@media (max-width: 60rem) {
  li { grid-template-columns: minmax(0, 1fr) auto minmax(0, 1fr); gap: .25rem .6rem }
  strong { grid-area: 1 / 1 / 2 / 4; padding-inline-end: 2.5rem }
  li > :global(button) { grid-area: 1 / 3; justify-self: end }
}
