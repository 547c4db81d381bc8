.poster :global(#poster) { display: block; width: 100% }

@media screen {
  .poster { width: min(62rem, 96vw); max-width: none; max-height: 96dvh; padding: 1rem; background: var(--stone) }
  .poster :global(#poster) { margin-top: 1rem; box-shadow: 0 2px 14px #0003 }
}

@media print {
  .actions { display: none }
  .poster :global(#poster) { max-height: 96vh; margin: 0 }
}
