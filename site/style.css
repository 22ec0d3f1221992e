@import "stet/look";

@palette { color: #0b7d6b; gray: cool }

:root { --font-size: 14px; --radius: 8px; --top-bar: 3.75rem; font-variant-numeric: tabular-nums }

/* Once any button's handler has awaited, Stet dims every button that has aria-busy, even if that's
   "false", until a reload. This leaves them to the look, which gives a busy one a spinner. */
button[aria-busy] { opacity: revert-layer; transition: revert-layer }

.caption {
  color: var(--muted-foreground);
  font-size: 0.7rem;
  font-weight: 600;
  letter-spacing: 0.07em;
  text-transform: uppercase;
}

.thumbnail { flex: none; width: 2.2rem; height: 2.2rem }

h2:not(.caption) { margin: 0; font-size: 1.07rem }

/* A question may name a concept or a part that has no spaces in it. */
dialog h2 { overflow-wrap: anywhere }

.hint { margin: 0.15rem 0 0.6rem; color: var(--muted-foreground); font-size: 0.87rem; line-height: 1.35 }

/* A screen that has papers or cards lying on it. */
@media screen {
  .desk { min-height: calc(100dvh - var(--top-bar)); padding: 1rem 1rem 2rem; background: var(--muted) }
}

@page { size: A4 landscape; margin: 10mm }
