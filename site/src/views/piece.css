.piece { cursor: grab; outline: none }
.halo { fill: none; stroke-width: 2 }
.piece:hover .halo { stroke: #ffffff70 }
.piece[aria-pressed="true"] .halo, .piece:focus-visible .halo { stroke: white }
.piece.at-fault { opacity: 0.85 }
.piece.at-fault .halo { fill: #ff5d7360; stroke: #ff5d73; stroke-width: 3 }
.pin { fill: #ff5d73; stroke: white; stroke-width: 2; stroke-linecap: round }

@media (prefers-reduced-motion: no-preference) {
  .piece { transition: transform var(--glide, 0.35s) ease-out }
}
