.cards { display: grid; grid-template-columns: repeat(auto-fill, minmax(min(17rem, 100%), 1fr)); gap: 1rem; padding: 0; list-style: none }
.cards li { display: grid; margin: 0 }
.cards a { --gap: .75rem; align-content: space-between; color: inherit; text-decoration: none }
.cards a:hover { border-color: var(--primary) }
.cards h3 { margin: 0 }
.empty .row { margin-top: 1rem }
