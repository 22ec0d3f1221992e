ul { outline: none }
li { min-height: 0; padding-block: 0.3rem; line-height: 1.3 }
form { display: grid; gap: 0.4rem; margin-top: 1rem }
h2 { margin: 0 }
p { margin-top: 1rem; color: var(--muted-foreground); font-size: 0.87rem }
