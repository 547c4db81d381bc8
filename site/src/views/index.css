section { grid-area: index; padding: 1.5rem 1.25rem 2.5rem }
h2 { margin: 0; font-size: 1.35rem }
p { margin: 0.2rem 0 1rem }

.index { columns: 16rem; column-gap: 2rem; margin: 0; padding: 0; list-style: none }
li { margin: 0; break-inside: avoid; border-bottom: 1px dotted #cfc8b5 }
button { display: flex; align-items: center; gap: 0.5rem; width: 100%; padding: 0.3rem 0.2rem; text-align: start }
button:hover { background: var(--stone) }
.words { overflow-wrap: anywhere; white-space: normal }
.years { font-size: 0.85em; color: var(--muted-foreground); unicode-bidi: isolate }
.years span { white-space: nowrap }
.interchange { font-weight: 700 }
.served { flex: 1; display: flex; gap: 2px }
.served span { width: 0.6rem; height: 0.6rem; border-radius: 50% }
small { color: var(--muted-foreground); white-space: nowrap }
b { flex: none; min-width: 1.6rem; text-align: end; color: var(--primary-text) }
