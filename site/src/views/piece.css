.piece { cursor: grab; outline: none }
.halo { fill: none; stroke-width: 2 }
.piece:hover .halo { stroke: #ffffff70 }
.piece[aria-pressed="true"] .halo, .piece:focus-visible .halo { stroke: white }
.pin { fill: #ff5d73; stroke: white; stroke-width: 2; stroke-linecap: round }

@media (prefers-reduced-motion: no-preference) {
  .piece { transition: transform var(--glide, 0.35s) ease-out }
}
