.studio {
  display: grid;
  grid-template: "masthead sheet" 4.75rem "lines sheet" auto "lines index" 1fr / 21rem minmax(0, 1fr);
  min-height: 100dvh; background: var(--paper); color: var(--ink);
}

.masthead { grid-area: masthead; display: flex; align-items: center; gap: 0.7rem; padding: 0.6rem 1rem; background: var(--ink); color: white }
h1 { margin: 0; font-size: 1.35rem }

aside { grid-area: lines; display: flex; flex-direction: column; gap: 0.75rem; padding: 1rem; background: var(--stone); border-right: 1px solid var(--border) }
aside > p { margin: 0 }

.sheet { grid-area: sheet; display: grid; grid-template: auto minmax(0, 1fr) auto / minmax(0, 1fr); height: 100dvh; min-height: 34rem }
.sheet > header { display: flex; flex-wrap: wrap; align-items: center; gap: 0.5rem 1rem; min-height: 4.75rem; padding: 0.4rem 1rem; border-bottom: 1px solid var(--border) }

.titles { flex: 1 1 18rem; display: grid; min-width: 0 }
.titles input { width: 100%; height: auto; min-height: 0; padding: 0 0.4rem; border-color: transparent; background: none; box-shadow: none; color: var(--muted-foreground); text-overflow: ellipsis }
.titles input:hover { border-color: var(--border) }
.titles .title { font: 700 1.6rem/1.3 var(--font-heading); color: var(--ink) }

/* The lists scroll by themselves, so that the map stays in sight while someone types. */
@media (width > 56rem) {
  .masthead { position: sticky; top: 0; grid-row: 1 / -1; height: 4.75rem }
  aside { position: sticky; top: 4.75rem; height: calc(100dvh - 4.75rem); overflow-y: auto; scrollbar-width: thin }
  aside > :global(*) { flex: none }
}

/* The page behind the poster isn't printed, but it would still take up blank sheets. */
@media print {
  .studio:has(:global(dialog)) { height: 0; min-height: 0; overflow: hidden }
}

@media screen and (max-width: 56rem) {
  .studio { grid-template: "masthead" auto "sheet" auto "lines" auto "index" 1fr / minmax(0, 1fr) }
  .sheet { grid-template-rows: auto min(80vw, 80dvh) auto; height: auto; min-height: 0 }
  aside { border: 0 }
}
