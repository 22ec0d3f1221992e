p { min-height: 2lh; overflow-wrap: anywhere }
svg { width: 100%; max-width: 28rem; user-select: none }
text { fill: var(--muted-foreground); font-size: 11px; text-anchor: middle }

.axis { stroke: var(--border) }
.curve { stroke: var(--muted-foreground); stroke-width: 1.5 }
.target { stroke: var(--primary-text); stroke-dasharray: 5 4 }
.target-label { fill: var(--primary-text) }

.column { cursor: pointer }
.column rect { fill: var(--primary-text); fill-opacity: 0 }
.column:hover rect, .column[aria-pressed="true"] rect { fill-opacity: 0.11 }

.outcome text { fill: var(--foreground); font-weight: 600; stroke: var(--background); stroke-width: 3; paint-order: stroke }
circle { fill: var(--primary-text); stroke: var(--primary-text); stroke-width: 2 }
circle.over { fill: var(--background); stroke: #c9781a }

.letter { fill: var(--foreground); font-weight: 700 }
.letters { display: grid; grid-template-columns: auto 1fr; gap: 0.15rem 0.5rem; margin: 0.3rem 0 0; font-size: 0.8rem; line-height: 1.3 }
dt { margin: 0; color: var(--foreground); font-weight: 700 }
dd { margin: 0; color: var(--muted-foreground); overflow-wrap: anywhere }
