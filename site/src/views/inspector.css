.inspector {
  display: flex;
  flex-wrap: wrap;
  align-items: center;
  gap: 0.5rem 0.6rem;
  min-height: 4rem;
  padding: 0.5rem 0.9rem;
  border: 1px solid #ffffff1c;
  border-radius: 12px;
  background: #ffffff0a;
  outline: none;
}

p { flex: 1 1 12rem; margin: 0 }
.model { flex: 1 1 9rem; width: auto }

@media (width < 46rem) {
  .inspector { column-gap: 0.4rem; padding-inline: 0.6rem }
  .model { flex-basis: 13rem }
  .inspector :global(label) { order: 1 }
}
