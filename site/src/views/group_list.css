.result {
  display: grid;
  justify-items: start;
  gap: 0.6rem;
  margin: 0.25rem -1.25rem -1.25rem;
  padding: 0.9rem 1.25rem 1rem;
  border-top: 1px solid var(--border);
  border-radius: 0 0 calc(var(--radius) * 1.5) calc(var(--radius) * 1.5);
  background: var(--muted);
}

h3 { margin: 0; font: 600 0.9rem var(--font-sans); letter-spacing: 0 }
ul { display: flex; flex-wrap: wrap; gap: 0.4rem; margin: 0; padding: 0; list-style: none }
li { display: flex; align-items: center; gap: 0.4rem; margin: 0; overflow-wrap: anywhere }

.groups li {
  padding: 0.25rem 0.7rem;
  border: 1px solid var(--border);
  border-radius: 1rem;
  background: var(--card);
}

.groups .kin { border-color: var(--warning-mark); background: var(--warning-soft) }

.kin small {
  display: inline-flex;
  flex: none;
  align-items: center;
  gap: 0.2rem;
  color: var(--warning);
}

.reliance { gap: 0.25rem 1.25rem; color: var(--muted-foreground); font-size: 0.85rem }
.reliance :global(svg) { flex: none }

.payees { justify-self: stretch; padding-top: 0.7rem; border-top: 1px solid var(--border) }
.payees h3 { margin-bottom: 0.45rem }
.payees > p, .payees .link { margin-top: 0.45rem }
