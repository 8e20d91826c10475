.findings {
  display: grid;
  grid-template-columns: minmax(0, 1fr);
  gap: 0.5rem;
  outline: none;
  scroll-margin: 1rem;
}

h2 { margin: 0; font-size: 1.1rem }
h2:not(:first-child) { margin-top: 0.6rem }
ul { display: grid; gap: 0.5rem; margin: 0; padding: 0; list-style: none }
.blockers { --tone: var(--destructive); --paper: var(--destructive-soft) }
.warnings { --tone: var(--warning); --paper: var(--card) }
.all-clear { --tone: var(--success); --paper: var(--success-soft); font-weight: 600 }

li, .all-clear {
  display: grid;
  grid-template-columns: auto minmax(0, 1fr);
  gap: 0.6rem;
  margin: 0;
  padding: 0.75rem 0.85rem;
  border: 1px solid color-mix(in srgb, var(--tone) 30%, transparent);
  border-radius: var(--radius);
  background: var(--paper);
  overflow-wrap: anywhere;
}

:is(li, .all-clear) > :global(svg) { width: 1.15rem; height: 1.15rem; color: var(--tone) }
h3 { margin: 0; font: 600 0.9rem/1.3 var(--font-sans); letter-spacing: 0 }
li p { margin: 0.2rem 0 0; font-size: 0.85rem; line-height: 1.4 }

.actions {
  display: flex;
  flex-wrap: wrap;
  align-items: center;
  gap: 0.35rem 0.75rem;
  margin-top: 0.45rem;
  font-size: 0.82rem;
}

.actions > .small {
  height: auto;
  min-height: 1.75rem;
  padding-block: 0.2rem;
  text-align: start;
  white-space: normal;
}

.summary { display: flex; flex: none; gap: 0.35rem; width: auto }

@media (min-width: 64rem) {
  .findings { position: sticky; top: 1rem; max-height: calc(100dvh - 2rem); overflow-y: auto }
}
