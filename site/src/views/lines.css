.lines { display: grid; gap: 0.4rem; margin: 0; padding: 0; list-style: none; outline: 0 }
.lines > li { min-width: 0; border: 1px solid var(--border); border-radius: var(--radius); background: white }

.heading { display: flex; align-items: center; gap: 0.6rem; width: 100%; padding: 0.55rem 0.75rem }
.heading::before { content: ""; flex: none; width: 1.75rem; height: 0.45rem; border-radius: 1rem; background: var(--line) }
.heading strong { flex: 1; overflow: hidden; text-align: start; text-overflow: ellipsis; white-space: nowrap }
small { color: var(--muted-foreground) }

.editor { display: grid; grid-template-columns: minmax(0, 1fr); gap: 0.6rem; padding: 0.1rem 0.75rem 0.75rem }
.naming { display: flex; gap: 0.25rem }
.naming input { flex: 1; min-width: 0 }

.inks { display: flex; justify-content: space-between }
.inks input { appearance: none; width: 1.2rem; height: 1.2rem; margin: 0; border: 0; border-radius: 50%; background: var(--swatch); cursor: pointer }
.inks input:checked { background: white; border: 0.35rem solid var(--swatch); box-shadow: 0 0 0 2px var(--ink) }

/* Each row of text has a station beside it, on a strip of the line's color. */
textarea {
  min-height: 72px; max-height: none; padding: 0 0.5rem 0 2rem;
  line-height: 24px; white-space: pre; resize: none;
  background:
    radial-gradient(circle, white 3px, var(--line) 3.5px 5.5px, transparent 6px) 0 0 / 2rem 24px repeat-y local,
    linear-gradient(var(--line) 0 0) calc(1rem - 2px) 0 / 4px 100% no-repeat local;
}
