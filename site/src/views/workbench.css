.workbench { display: grid; grid-template-columns: 19.5rem minmax(0, 1fr) 21rem; height: calc(100dvh - var(--top-bar)) }

aside { position: relative; min-width: 0; padding: 0.75rem 1rem 1.5rem; overflow-y: auto; scrollbar-width: thin }
.findings { display: grid; align-content: start; gap: 1.1rem; padding-top: 1rem }
.choices { padding-top: 0; scroll-padding-top: 3.5rem }
.panel-tabs { position: sticky; top: 0; z-index: 1; margin-bottom: 0.6rem; padding-top: 0.4rem; background: var(--background) }

.bench {
  --accent-line: #5fe0c0;
  display: flex;
  flex-direction: column;
  gap: 0.5rem;
  min-width: 0;
  padding: 1rem 1.25rem;
  color: #dfe9f1;
  background: radial-gradient(circle at 50% 48%, #1c3040, #0b141c 75%);
}

/* The height is fixed, so that the drawing doesn't jump as the badge comes and goes. */
.bench > header { display: flex; justify-content: space-between; align-items: start; gap: 0.5rem; height: 5.2rem }
.bench :global(.readout) { display: grid; justify-items: start; min-width: 0 }
.actions { display: flex; flex-wrap: wrap; justify-content: end; gap: 0.4rem }

/* In a low window, the drawing makes room for the flips and the inspector. */
@media (width >= 78rem) {
  .bench :global(.stage) { min-height: 19.5rem }
}

@media (width < 87rem) {
  .workbench { grid-template-columns: 18.5rem minmax(0, 1fr) 20rem }
}

/* The findings go under the bench, and the page scrolls as a whole. */
@media (width < 78rem) {
  .workbench { grid-template-columns: 18.5rem minmax(0, 1fr); height: auto }
  .choices { position: sticky; top: 0; grid-row: span 2; height: 100dvh }
  .findings { grid-template-columns: repeat(auto-fit, minmax(18rem, 1fr)); gap: 1.5rem }
  .bench :global(.stage) { flex: none; width: 100%; max-height: 62vh; aspect-ratio: 1 }
}

@media (width < 46rem) {
  .workbench { grid-template-columns: minmax(0, 1fr) }
  .bench { order: -1; padding-inline: 0.75rem }
  .actions :global(button) { padding-inline: 0.6rem }
  .actions :global(svg) { display: none }
  .choices { position: relative; grid-row: auto; height: auto; max-height: 60vh; border-bottom: 1px solid var(--border) }
}
