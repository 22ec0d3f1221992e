h2 { margin: 1rem 0 0.25rem }

.offer {
  display: flex;
  align-items: center;
  gap: 0.55rem;
  width: calc(100% + 1rem);
  margin-inline: -0.5rem;
  padding: 0.25rem 0.5rem;
  border-radius: var(--radius);
  text-align: start;
}

.offer:enabled:hover { background: var(--muted) }
.words { flex: 1; font-weight: 500; line-height: 1.25; overflow-wrap: anywhere }
.words small { display: block; color: var(--muted-foreground); font-size: 0.8rem; font-weight: 400 }
.upkeep { --gap: 0; margin-inline-start: 2.15rem }
.words .badge { padding-block: 0 }
.upkeep button { scroll-margin-block: 3rem }
