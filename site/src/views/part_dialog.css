.part-dialog { width: 28rem }
.segmented { justify-self: start }
.sizes { display: grid; grid-template-columns: repeat(3, minmax(0, 1fr)); align-items: start; gap: 0.6rem }
.sizes label { white-space: nowrap }
.input { padding-inline-end: 0.5rem; color: var(--muted-foreground) }
.input input { width: 100%; min-width: 0; color: var(--foreground) }
small.danger { color: var(--destructive); white-space: normal }
p { margin: 0 }
