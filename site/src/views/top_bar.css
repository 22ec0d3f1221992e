header {
  display: flex;
  align-items: center;
  gap: 0 2rem;
  height: var(--top-bar);
  padding-inline: 1rem;
  border-bottom: 1px solid var(--border);
}

h1 { display: flex; align-items: center; gap: 0.6rem; margin: 0; font-size: 1.05rem; line-height: 1.15 }
h1 img { width: 2rem }
.tools { display: flex; align-items: center; gap: 0.25rem; margin-inline-start: auto }

@media print {
  header { display: none }
}
