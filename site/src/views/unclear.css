/* A long list scrolls, so that the map keeps its room. */
.unclear { display: flex; gap: 0.75rem; padding: 0.4rem 1.25rem; background: #fdf1cc }
.unclear strong { flex: none }
ul { flex: 1; display: flex; flex-wrap: wrap; gap: 0 1rem; min-width: 0; max-height: 4.5em; margin: 0; padding: 0; overflow-y: auto; list-style: none }
li { margin: 0 }
button { height: auto; min-height: 0; text-align: start; white-space: normal; overflow-wrap: anywhere }

.alert { max-height: 8em; margin: 1rem 0 0; overflow-y: auto; overflow-wrap: anywhere }

@media (max-width: 36rem) {
  .unclear { flex-direction: column; gap: 0 }
  ul { flex: none }
}

@media print {
  .unclear, .alert { display: none }
}
