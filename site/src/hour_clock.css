.hour-clock { display: flex; flex-wrap: wrap; gap: 1rem 3rem; align-items: center; justify-content: center }
svg { flex: 0 1 20rem; min-width: 0 }
path { stroke: var(--card); stroke-width: 2 }
text { fill: var(--muted-foreground); font-size: 9px; text-anchor: middle; dominant-baseline: central }
.time { fill: var(--foreground); font-size: 24px; font-weight: 700 }
ol { flex: 1 1 20rem; margin: 0; padding: 0; list-style: none; font-variant-numeric: tabular-nums }
li { display: flex; gap: 1rem; margin: 0; padding: .38rem 0 }
li + li { border-top: 1px solid var(--border) }
.song { flex: 1; overflow-wrap: anywhere }
a { color: inherit; text-decoration: none }
