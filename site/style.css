@import "stet/look";

@palette { color: #0b7d6b; gray: cool }

:root { --font-size: 14px; --radius: 8px; --top-bar: 3.75rem; font-variant-numeric: tabular-nums }

.caption {
  color: var(--muted-foreground);
  font-size: 0.7rem;
  font-weight: 600;
  letter-spacing: 0.07em;
  text-transform: uppercase;
}

.thumbnail { flex: none; width: 2.2rem; height: 2.2rem }

h2:not(.caption) { margin: 0; font-size: 1.07rem }

.hint { margin: 0.15rem 0 0.6rem; color: var(--muted-foreground); font-size: 0.87rem; line-height: 1.35 }
