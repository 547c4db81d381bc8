.station { cursor: grab; outline: 0 }
.halo { fill: var(--signal); opacity: 0; transition: opacity 0.15s; pointer-events: none }
.reach { fill: none; pointer-events: all }
.movable { cursor: move }
.station:hover .halo { opacity: 0.3 }
.station:focus .halo { opacity: 1; fill-opacity: 0.45 }
.station:focus-visible .halo { stroke: var(--ink); stroke-width: 24 }
.pin { fill: var(--ink); stroke: white; stroke-width: 18; stroke-linejoin: round }

.guide { color: var(--ink); pointer-events: none }
.guide.refused { color: #dc2f2a }
.guide line { stroke: currentColor; stroke-width: 24; stroke-dasharray: 60 50 }
.site { fill: #a39b86 }
.landing { fill: #fff8; stroke: currentColor; stroke-width: 36 }

@media (prefers-reduced-motion: no-preference) {
  .station { animation: open 0.5s }
}

@keyframes open { from { opacity: 0 } }
