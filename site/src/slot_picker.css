.scroller { overflow-x: auto }
.day-grid { display: grid; grid-template-columns: 3.4rem repeat(24, minmax(1.25rem, 1fr)); gap: 2px; font-variant-numeric: tabular-nums }
.day-grid label { display: flex; gap: .3rem; align-items: center; margin: 0; font-size: .75rem; font-weight: 400 }
.day-grid input { margin: 0 }
.hour { flex-direction: column; padding-bottom: .25rem }
i { min-height: 1.2rem; border-radius: 3px; background: color-mix(in srgb, var(--foreground) 5%, transparent) }
.taken { background: color-mix(in srgb, currentColor 38%, transparent) }
.chosen { background: var(--tone-playing) }
.chosen.taken { background: repeating-linear-gradient(135deg, var(--tone-daily) 0 4px, transparent 4px 7px) }
.row { --gap: .3rem 1rem; font-size: .8rem }
.row:empty { display: none }
