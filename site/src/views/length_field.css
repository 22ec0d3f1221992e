label { grid-template-columns: 1fr 6.5rem; align-items: center; gap: 0 0.5rem }
input { min-width: 0; text-align: end }
small { grid-column: 1 / -1; color: var(--destructive) }
