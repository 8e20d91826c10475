.sea {
  position: relative;
  display: flex;
  flex-wrap: wrap;
  justify-content: space-evenly;
  align-items: center;
  gap: 2rem 2.25rem;
  padding: 1.75rem 1.25rem;
  overflow: hidden;
  border-radius: var(--radius);
  background:
    linear-gradient(var(--sea-line) 1px, transparent 1px) center / 5rem 5rem,
    linear-gradient(90deg, var(--sea-line) 1px, transparent 1px) center / 5rem 5rem,
    var(--sea);
}

.compass {
  position: absolute;
  right: 0.75rem;
  bottom: 0.75rem;
  width: 3.5rem;
  fill: var(--primary-text);
  opacity: 0.4;
}

.compass circle { fill: none; stroke: var(--primary-text); stroke-width: 0.6 }

.island {
  position: relative;
  isolation: isolate;
  max-width: 100%;
  padding: 1.5rem 2rem 1.75rem;
}

.island > svg {
  position: absolute;
  z-index: -1;
  inset: 0;
  width: 100%;
  height: 100%;
  overflow: visible;
}

path { vector-effect: non-scaling-stroke; stroke-linejoin: round }
.deeps { fill: none; stroke: var(--shallows); stroke-width: 34; opacity: 0.45 }
.shallows { fill: none; stroke: var(--shallows); stroke-width: 15 }
.land { fill: var(--land); stroke: var(--coast); stroke-width: 1.5 }

h3 {
  display: flex;
  flex-wrap: wrap;
  justify-content: center;
  align-items: center;
  gap: 0 0.6rem;
  margin: 0 0 0.25rem;
  font-size: 1.1rem;
  font-style: italic;
  letter-spacing: 0.04em;
  overflow-wrap: anywhere;
}

h3 small {
  display: inline-flex;
  align-items: center;
  gap: 0.2rem;
  color: var(--primary-text);
  font: 600 0.75rem var(--font-sans);
  letter-spacing: 0;
}

.people { display: flex; flex-wrap: wrap; justify-content: center; gap: 0.25rem }

.people > :global(button) {
  position: relative;
  display: flex;
  flex-direction: column;
  justify-content: start;
  align-items: center;
  gap: 0.15rem;
  width: 7.25rem;
  height: auto;
  padding: 0.5rem 0.2rem;
  border-radius: var(--radius);
  text-align: center;
  white-space: normal;
  overflow-wrap: anywhere;
}

.people > :global(button:hover) { background: color-mix(in srgb, var(--card) 60%, transparent) }
.people :global(.avatar) { width: 2.5rem; height: 2.5rem; box-shadow: 0 0 0 2px var(--card) }
.people strong { font-size: 0.875rem }

.people small {
  color: var(--foreground);
  font-size: 0.75rem;
  font-weight: 400;
  line-height: 1.25;
  opacity: 0.8;
}

@media (max-width: 40rem) {
  .sea { padding-inline: 0.5rem }
  .compass { display: none }
  .island { padding-inline: 1.5rem }
}

.family {
  margin-top: 0.15rem;
  font-size: 0.72rem;
  box-shadow: inset 0 0 0 1px color-mix(in srgb, currentColor 35%, transparent);
}
