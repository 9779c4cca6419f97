h1 { overflow-wrap: anywhere }
hgroup .row { --gap: 1.1rem; row-gap: .25rem }
hgroup a { color: var(--primary-text) }
.card { align-content: start }

.events { display: grid; gap: .7rem; margin: 0; padding: 0; list-style: none }
.events li { margin: 0; padding-inline-start: .75rem; border-inline-start: 3px solid var(--border) }
.events .step-approved { border-color: var(--tone-clear) }
.events .step-returned { border-color: var(--tone-near) }
.events p { margin: 0 }
.step { margin-inline-end: .5rem }

.overtaken { border-color: var(--tone-near); background: color-mix(in srgb, var(--tone-near) 7%, var(--card)) }
.overtaken h2 { display: flex; gap: .5rem; align-items: center }
