label { display: flex; flex-flow: row wrap; align-items: center; justify-content: space-between; gap: 0.2rem 0.4rem }
.input { flex: none; width: 6.6rem; gap: 0; padding-inline-end: 0.5rem; color: var(--muted-foreground) }
input { width: 100%; min-width: 0; padding-inline: 0.3rem; color: var(--foreground); text-align: end }

/* It takes a line of its own, without widening the field. */
small { width: 0; min-width: 100%; color: var(--destructive) }
