.chart { display: grid; gap: 2px; font-size: .72rem; color: var(--muted-foreground); font-variant-numeric: tabular-nums }
.hours { padding-bottom: 2px }
.hours, .day { display: grid; grid-template-columns: 4em repeat(24, minmax(0, 1fr)); gap: 2px; align-items: center }
.day > span { white-space: nowrap; line-height: 1 }
.weekend > span { color: var(--foreground); font-weight: 600 }
i { display: block; aspect-ratio: 1; max-height: 1.35rem; width: 100%; border-radius: 3px }
.day i[data-tip]:hover { outline: 2px solid var(--foreground) }

/* Each kind of play has its own shape too, for those who can't tell the colors apart. */
.mark-no_slots { background: radial-gradient(circle, var(--border) 1px, transparent 1.5px) }
.mark-resting { background: color-mix(in srgb, var(--foreground) 6%, transparent) }
.mark-playing { background: var(--tone-playing) }
.mark-again { background: var(--tone-near); border-radius: 999px }
.mark-daily { background: var(--tone-daily); border-radius: 0 }
.day .mark-daily { box-shadow: 0 2px var(--tone-daily), 0 -2px var(--tone-daily) }

.thumbnail { display: grid; grid-template-columns: repeat(24, 1fr); gap: 1.5px }
.thumbnail .mark-playing { background: currentColor }
.thumbnail i { aspect-ratio: 3 / 2 }
.thumbnail :is(.mark-resting, .mark-playing) { border-radius: 1.5px }

.legend { display: flex; flex-wrap: wrap; gap: .3rem 1.1rem; margin: 0; padding: 0; list-style: none; font-size: .8rem; color: var(--muted-foreground) }
.legend li { display: flex; gap: .4rem; align-items: center; margin: 0 }
.legend i { width: .8rem }
.picker { display: flex; gap: .6rem; align-items: center; min-width: 0; max-width: 100%; margin: 0; white-space: nowrap }
.picker select { min-width: 0; max-width: 20rem; text-overflow: ellipsis }
