.clear { --tone: var(--tone-clear) }
.near { --tone: var(--tone-near) }
.daily { --tone: var(--tone-daily) }

.findings { display: flex; flex-wrap: wrap; gap: 1rem 2rem; align-items: center; padding: 1rem 1.25rem; border: 1px solid color-mix(in srgb, var(--tone) 35%, transparent); border-radius: var(--radius); background: color-mix(in srgb, var(--tone) 7%, var(--card)) }
.finding { display: grid; flex: 1 1 20rem; gap: .25rem }
.finding h2 { display: flex; gap: .5rem; align-items: center; margin: 0 }
.finding p { margin: 0 }
.advice { font-weight: 600 }
.findings :global(svg) { color: var(--tone) }

.guide { display: grid; flex: 0 1 24rem; gap: .3rem }
.guide ol { display: grid; grid-auto-columns: minmax(0, 1fr); grid-auto-flow: column; gap: 4px; margin: 0; padding: 0; list-style: none }
.guide li { display: grid; gap: .15rem; justify-items: center; margin: 0; padding: .35rem 0 .45rem; border: 1px solid var(--border); border-radius: 8px; background: var(--card); font-weight: 600; font-variant-numeric: tabular-nums }
.guide li[aria-current] { border-color: var(--tone); box-shadow: 0 0 0 1.5px var(--tone) }

.figures { display: flex; flex-wrap: wrap; gap: .5rem 1.75rem; margin: 0 }
.figures dt { color: var(--muted-foreground); font-size: .78rem; font-weight: 400 }
.figures dd { margin: 0; font-size: 1.05rem; font-weight: 600; font-variant-numeric: tabular-nums }
