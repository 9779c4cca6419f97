.queue { padding-bottom: .5rem }
.queue h2 { margin-bottom: .25rem }
li { position: relative }
a { color: inherit; font-weight: 600; text-decoration: none; overflow-wrap: anywhere }
a::after { content: ""; position: absolute; inset: 0 }
a:hover { color: var(--primary-text) }
