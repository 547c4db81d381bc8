.readout { display: flex; flex-wrap: wrap; justify-content: space-between; gap: 0.2rem 1.5rem; padding: 0.4rem 1.25rem; color: var(--muted-foreground) }
.readout p { margin: 0 }
.names { flex-basis: 100%; font-size: 0.85rem }
.figures { display: flex; flex-wrap: wrap; gap: 0 0.9rem; margin: 0; padding: 0; list-style: none; color: var(--ink) }
.figures li { margin: 0 }

.desk { display: flex; flex-wrap: wrap; align-items: center; justify-content: space-around; gap: 0.5rem; padding: 0.6rem 0.75rem; background: var(--ink); color: white }
.regrow { height: 2.75rem; padding-inline: 1.1rem; border: 0; border-radius: 2rem; background: var(--signal); color: var(--ink); font-weight: 700 }
.regrow:hover { filter: brightness(1.1) }
