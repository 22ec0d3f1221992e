.workbench { display: grid; grid-template-columns: 19.5rem minmax(0, 1fr) 21rem; height: calc(100dvh - var(--top-bar)) }

aside { position: relative; min-width: 0; padding: 0.75rem 1rem 1.5rem; overflow-y: auto }
.findings { display: grid; align-content: start; gap: 1.1rem; padding-top: 1rem }
.choices { padding-top: 0; scroll-padding-top: 3.5rem }
.panel-tabs { position: sticky; top: 0; z-index: 1; padding-top: 0.4rem; background: var(--background) }

.bench {
  --accent-line: #5fe0c0;
  display: flex;
  flex-direction: column;
  gap: 0.5rem;
  min-width: 0;
  padding: 1rem 1.25rem;
  color: #dfe9f1;
  background: radial-gradient(circle at 50% 48%, #1c3040, #0b141c 75%);
}

.bench > header { display: flex; justify-content: space-between; align-items: start; gap: 1rem }
.actions { display: flex; gap: 0.4rem }
