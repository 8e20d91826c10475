.cheque {
  display: grid;
  gap: 0.5rem;
  padding: 1rem 1.25rem;
  border: 1px solid var(--coast);
  border-radius: 4px;
  background:
    repeating-linear-gradient(115deg, var(--sea-line) 0 1px, transparent 1px 9px),
    color-mix(in srgb, var(--land) 35%, var(--card));
}

.top, .lines {
  display: flex;
  flex-wrap: wrap;
  justify-content: space-between;
  align-items: center;
  gap: 0.25rem 1rem;
}

.top strong { font: 600 1.1rem var(--font-heading) }
.top .amount { background: var(--card) }
.top .amount, .top input { font-size: 1.15rem; font-weight: 600 }

.lines {
  min-height: 2.6rem;
  align-items: end;
  padding-bottom: 0.2rem;
  border-bottom: 1px solid var(--coast);
}

ul {
  display: flex;
  flex: 1 1 14rem;
  flex-wrap: wrap;
  gap: 0 1.5rem;
  margin: 0;
  padding: 0;
  list-style: none;
}

li {
  margin: 0;
  color: light-dark(#1d3f9b, #a8bfff);
  font: italic 1.35rem "Snell Roundhand", "Segoe Script", var(--font-heading);
  rotate: -2deg;
}

/* The answer keeps its height, so that the officers below don't move as they're picked. */
.answer { display: flex; align-items: center; gap: 0.5rem 1.1rem; min-height: 4.75rem }

.stamp {
  flex: none;
  min-width: 6.5rem;
  max-width: 10rem;
  padding: 0.3rem 0.6rem;
  border: 3px double currentColor;
  border-radius: 6px;
  color: var(--destructive);
  letter-spacing: 0.1em;
  text-align: center;
  text-transform: uppercase;
  rotate: -5deg;
}

.stamp.paid { color: var(--success) }

.tick {
  position: absolute;
  top: 0.25rem;
  left: calc(50% + 0.6rem);
  display: none;
  padding: 0.15rem;
  border-radius: 50%;
  background: var(--primary);
  color: var(--primary-foreground);
}

.signer[aria-pressed=true] { background: var(--card); box-shadow: inset 0 0 0 2px var(--primary) }
.signer[aria-pressed=true] .tick { display: grid }

@media (max-width: 40rem) {
  .answer { flex-direction: column; align-items: start; min-height: 9rem; padding-top: 0.4rem }
}
