.poster :global(#poster) { display: block; width: 100% }

@media screen {
  .poster { width: min(62rem, 96vw); max-width: none; max-height: 96dvh; padding: 1rem; background: var(--stone) }
  .poster :global(#poster) { margin-top: 1rem; box-shadow: 0 2px 14px #0003 }
}

@media print {
  .actions { display: none }

  /* 100vh is the sheet inside its margins. Anything past that, even padding, starts another. */
  .poster { padding: 1.5rem 1.5rem 0 }
  .poster :global(#poster) { max-height: calc(100vh - 3rem); margin: 0 }
}
