.workbench { display: grid; height: 100dvh }

.bench {
  --accent-line: #5fe0c0;
  display: flex;
  flex-direction: column;
  gap: 0.5rem;
  min-width: 0;
  padding: 1rem 1.25rem;
  color: #dfe9f1;
  background: radial-gradient(circle at 50% 48%, #1c3040, #0b141c 75%);
}

.bench > header { display: flex; justify-content: space-between; align-items: start; gap: 1rem }
