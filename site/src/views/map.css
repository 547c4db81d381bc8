.stage { position: relative; min-height: 0; overflow: hidden }
.stage :global(.zoomable-frame) { background: none; border: 0; border-radius: 0 }
svg { display: block; width: 100%; height: 100%; user-select: none; text-rendering: geometricPrecision }

.notice {
  position: absolute; inset: 0; display: grid; place-content: center;
  margin: 0; padding: 2rem; text-align: center; font-size: 1.15rem; color: var(--muted-foreground);
}

/* Most maps grow before this has had time to show. */
.working {
  position: absolute; top: 0.75rem; left: 50%; translate: -50%;
  margin: 0; padding: 0.3rem 0.9rem; border-radius: 1rem; background: var(--ink); color: white;
  animation: appear 0.2s 0.4s backwards;
}

svg :global(.track) { transition: opacity 0.2s }

@media (prefers-reduced-motion: no-preference) {
  .planting :global(.track) { animation: extend 0.7s ease-out }
}

@keyframes appear { from { opacity: 0 } }
@keyframes extend { from { stroke-dasharray: 0 1 } to { stroke-dasharray: 1 1 } }
