body { background: var(--desk); font-variant-numeric: tabular-nums }

.app { max-width: 104rem; min-height: 100dvh; margin: 0 auto; padding: 0 1.25rem 2rem }

.masthead { display: flex; flex-wrap: wrap; align-items: center; gap: 0.5rem; padding: 0.75rem 0 }
.masthead h1 { display: flex; align-items: center; gap: 0.5rem; margin: 0 1rem 0 0; font-size: 1.25rem }

.bench { display: grid; gap: 0.75rem; grid-template-columns: minmax(0, 1fr) }

.panel {
  min-width: 0;
  padding: 0.85rem 1rem;
  border: 1px solid var(--rule);
  border-radius: 0.6rem;
  background: var(--panel);
}

.panel h2 { margin: 0; font-size: 0.95rem }
