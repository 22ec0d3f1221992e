.limits { padding-top: 0.5rem }
p { margin: 0.3rem 0 1.4rem; color: var(--muted-foreground); font-size: 0.87rem }
