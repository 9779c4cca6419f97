.hour-buttons { display: grid; grid-template-columns: repeat(24, minmax(0, 1fr)); gap: 2px; font-variant-numeric: tabular-nums }
.hour-buttons button { padding-inline: 0 }
.hour-buttons [aria-pressed=true] { background: var(--primary); color: var(--primary-foreground) }
@media (max-width: 64rem) { .hour-buttons { grid-template-columns: repeat(8, minmax(0, 1fr)) } }
