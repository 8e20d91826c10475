.document {
  display: grid;
  grid-template-columns: minmax(0, 1fr);
  gap: 1.75rem;
  padding: clamp(1rem, 4vw, 3rem);
  border-top: 6px solid var(--primary);
  background: #fff;
  box-shadow: 0 1px 2px #0002, 0 8px 28px #0002;
  color: var(--foreground);
  overflow-wrap: break-word;
}

header { padding-bottom: 1.1rem; border-bottom: 3px double var(--foreground) }
h2 { margin: 0.2rem 0 0.9rem; font-size: 1.9rem; line-height: 1.15 }
h3 { margin: 0 0 0.5rem; font-size: 1.2rem; break-after: avoid }

h4 {
  margin: 0.9rem 0 0.3rem;
  color: var(--muted-foreground);
  font: 600 0.8rem var(--font-sans);
  break-after: avoid;
}

p, ol, ul, dl, dd { margin: 0 }
li { margin: 0 0 0.2rem }
dl { display: flex; flex-wrap: wrap; gap: 0.4rem 2.5rem }
dl > div { display: flex; align-items: baseline; gap: 0.6rem; padding: 0; border: 0 }
dt { color: var(--muted-foreground) }
dd { font-weight: 600 }

/* A detail that was left out is a line to write on. */
dd:empty { width: 12rem; border-bottom: 1px solid var(--input) }

.band { padding-top: 1.1rem; border-top: 1px solid var(--foreground) }

.letter {
  margin-inline-end: 0.3rem;
  padding: 0.1rem 0.5rem;
  border: 1.5px solid;
  border-radius: 4px;
  color: var(--primary-text);
  font-size: 1rem;
}

.groups, .stand-ins { columns: 19rem; column-gap: 2.25rem; padding-inline-start: 2rem }
.line { column-span: all }
.groups li, .stand-ins li, .examples, .notes, .adoption { break-inside: avoid }

.document :global(table) { font-size: 0.85rem }
.document :global(:is(table, tr, td, th, div:has(> table))) { background: none }
.document :global(:is(td, th)) { min-width: 0; padding-block: 0.4rem }
.examples :global(th:nth-child(1)) { width: 5rem }
.examples :global(th:nth-last-child(3)) { width: 34% }
.examples :global(th:nth-last-child(2)) { width: 4.5rem }
.to-payees :global(th:nth-child(2)) { width: 17% }
.to-payees :global(th:nth-last-child(3)) { width: 25% }

.signatories :global(.specimen) {
  width: 30%;
  height: 3.1rem;
  border-bottom: 1px solid var(--input);
}

.blanks { display: grid; grid-template-columns: repeat(auto-fit, minmax(9rem, 1fr)); gap: 0 1.5rem }

.blanks span {
  margin-top: 3rem;
  padding-top: 0.25rem;
  border-top: 1px solid var(--foreground);
  color: var(--muted-foreground);
  font-size: 0.8rem;
}

@media print {
  .document { display: block; padding: 0; border: 0; box-shadow: none }
  section { margin-top: 1.4rem }

  /* Paper can't scroll, and has no room beyond its margins. */
  .document :global(div:has(> table)) { margin-inline: 0; padding-inline: 0; overflow: visible }
}
