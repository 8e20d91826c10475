.unfinished { justify-items: center; gap: 0.6rem; padding-block: 3.5rem; text-align: center }

.unfinished > :global(svg) {
  width: 3rem;
  height: 3rem;
  color: var(--muted-foreground);
  stroke-width: 1.2;
}

.unfinished p { max-width: 32rem }
