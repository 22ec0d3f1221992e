/* The pointer's arithmetic needs the drawing to fill its element, so that's kept square. */
.stage { container-type: size; display: grid; place-items: center; flex: 1; min-height: min(88vw, 22rem) }
svg { width: 100cqmin; height: 100cqmin; user-select: none; touch-action: none }
svg.dragging { --glide: 0.08s }

.target { fill: none; stroke: var(--accent-line); stroke-width: 1.5; stroke-dasharray: 6 5; pointer-events: none }
.target text { fill: var(--accent-line); stroke: none; font-size: 14px }

.keys { display: none; fill: currentColor; font-size: 14px; text-anchor: end }
:global(.piece:focus-visible) ~ .keys { display: inline }

.neighbors { stroke: #dfe9f1; stroke-width: 7 }
.opposite { stroke: #dfe9f1b0; stroke-width: 2.5; stroke-dasharray: 0 7; stroke-linecap: round }

@media (prefers-reduced-motion: no-preference) {
  svg :global(.tube), svg :global(.tube-body) { transition: r var(--glide, 0.35s) ease-out }
}
