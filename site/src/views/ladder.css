.ladder {
  display: grid;
  grid-auto-columns: minmax(6rem, 1fr);
  grid-auto-flow: column;
  grid-template-rows: minmax(5.5rem, auto) auto;
  margin: 0;
  padding: 0;
  overflow-x: auto;
  list-style: none;
}

li { display: grid; grid-row: span 2; grid-template-rows: subgrid; margin: 0 }

.amounts {
  padding: 0.4rem 0.25rem 0.1rem;
  border-top: 2px solid var(--foreground);
  font-size: 0.82rem;
  font-weight: 600;
  text-align: center;
  overflow-wrap: anywhere;
}

.pile, .fault {
  display: flex;
  flex-direction: column;
  align-items: center;
  gap: 3px;
  width: auto;
  height: auto;
  margin: 0 3px 3px;
  font-size: 0.82rem;
  text-align: center;
  white-space: normal;
}

.pile { justify-content: end; padding: 0; --ink: var(--primary-text); --paper: var(--selected) }
.pile.shortcut { --ink: var(--warning); --paper: var(--warning-soft) }
.count { color: var(--ink); font-weight: 600 }

.slip {
  display: grid;
  place-items: center;
  width: 100%;
  height: 2rem;
  border: 1px solid color-mix(in srgb, var(--ink) 40%, transparent);
  border-radius: 4px;
  background: var(--paper);
}

.pile:hover .slip { border-color: var(--ink) }
.slip.saved { border: 1.5px dashed var(--ink); background: none }

.slip svg {
  width: 4.5rem;
  height: 1.5rem;
  fill: none;
  stroke: var(--ink);
  stroke-width: 1.2;
  stroke-linecap: round;
  stroke-linejoin: round;
}

.fault {
  justify-content: center;
  border: 1px solid var(--destructive);
  border-radius: 4px;
  background: repeating-linear-gradient(135deg, var(--destructive-soft) 0 7px, transparent 7px 14px);
  color: var(--destructive);
  font-weight: 600;
}

/* On a phone the amounts run down the page, and the slips lie side by side. */
@media (max-width: 40rem) {
  .ladder { grid: none / 7rem minmax(0, 1fr); grid-auto-flow: row }
  li { grid-area: auto / span 2; grid-template: auto / subgrid }

  .amounts {
    order: -1;
    align-content: center;
    padding: 0.25rem 0.5rem 0.25rem 0;
    border-top: 0;
    border-inline-end: 2px solid var(--foreground);
    text-align: end;
  }

  .pile, .fault { flex-flow: row wrap; justify-content: start; margin: 4px 0 4px 6px }
  .fault { padding: 0.5rem }
  .count { width: 100%; text-align: start }
  .slip { width: calc(20% - 3px); height: 1.5rem }
  .slip.saved { order: 1 }
  .slip svg { width: 90%; height: 1.2rem }
}
