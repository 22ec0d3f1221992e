@import "stet/look";

@palette { color: #0b7d6b; gray: cool }

:root { --font-size: 14px; --radius: 8px; font-variant-numeric: tabular-nums }

.caption {
  color: var(--muted-foreground);
  font-size: 0.7rem;
  font-weight: 600;
  letter-spacing: 0.07em;
  text-transform: uppercase;
}
