header {
  display: flex;
  align-items: center;
  gap: 0 2rem;
  height: var(--top-bar);
  padding-inline: 1rem;
  border-bottom: 1px solid var(--border);
}

h1 { display: flex; align-items: center; gap: 0.6rem; margin: 0; font-size: 1.05rem; line-height: 1.15 }
h1 img { width: 2rem }
.tools { display: flex; align-items: center; gap: 0.25rem; margin-inline-start: auto }

@media (width < 56rem) {
  header { flex-wrap: wrap; column-gap: 0.5rem; height: auto; padding-top: 0.5rem }
  h1 { flex: 1; font-size: 0.9rem }
  .screens { order: 1; width: 100% }
}

@media print {
  header { display: none }
}
