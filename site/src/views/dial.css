.dial { position: relative; display: flex; align-items: center; gap: 0.4rem; border-radius: var(--radius) }
.dial:has(:focus-visible) { outline: 2px solid var(--signal); outline-offset: 2px }
small { display: block; max-width: 6rem; line-height: 1.2; color: #b9bfd6 }

svg { flex: none; width: 4.25rem; height: 4.25rem; cursor: grab; touch-action: none; user-select: none }
line { stroke-width: 3; stroke-linecap: round }
circle { fill: var(--paper) }
text { font-size: 17px; font-weight: 700; text-anchor: middle; fill: var(--ink) }
.notch { stroke: #4d5679 }
.notch.lit { stroke: var(--signal) }
.needle { stroke: #dc2f2a; stroke-width: 4; transition: rotate 0.1s }

@media (max-width: 76rem) {
  .dial { flex-direction: column; gap: 0 }
  small { display: none }
}
