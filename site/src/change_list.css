.change-list { display: grid; gap: .25rem; margin: 0; padding: 0; list-style: none }
li { display: flex; gap: .6rem; align-items: center; min-height: 1.75rem; margin: 0 }
.badge { flex: none; justify-content: center; width: 3rem }
p { flex: 1; margin: 0; overflow-wrap: anywhere }
small { display: block }
