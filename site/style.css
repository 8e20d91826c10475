@import "stet/look";

@palette { color: #0f6577; gray: warm }

:root {
  --radius: 8px;
  --font-heading: "Iowan Old Style", "Palatino Linotype", Palatino, Georgia, "Liberation Serif", serif;
  --desk: light-dark(#f4f0e6, #12171a);
  --card: light-dark(#fff, #1a2226);
  --muted: light-dark(#f7f5f0, #202a2f);
  --navy: light-dark(#0e3442, #0b2530);
  --sea: light-dark(#bfdfe6, #10303c);
  --sea-line: light-dark(#0f657718, #ffffff0d);
  --shallows: light-dark(#dff1f1, #194554);
  --land: light-dark(#f6eccd, #37392b);
  --coast: light-dark(#a8935a, #8a8355);
  --lead: 5.25rem;
  --page-width: 78rem;
  --gutter: max(1rem, (100% - var(--page-width)) / 2);
}

html, body { background: var(--desk) }
h1, h2, h3 { font-family: var(--font-heading) }

/* The frame */

.masthead {
  display: flex;
  flex-wrap: wrap;
  justify-content: space-between;
  align-items: center;
  gap: 0.75rem 1.5rem;
  padding: 1.1rem var(--gutter);
  background: var(--navy);
  color: #fff;
}

.masthead .title { display: flex; align-items: center; gap: 0.9rem }

.masthead .title > svg {
  flex: none;
  width: 2.5rem;
  height: 2.5rem;
  color: #e9c877;
  stroke-width: 1.4;
}

.masthead h1 { margin: 0; font-size: 1.7rem; line-height: 1.15 }
.masthead hgroup p { margin: 0; color: #c3dbe1 }

.steps {
  outline: none;
  display: flex;
  flex-wrap: wrap;
  justify-content: space-between;
  align-items: center;
  gap: 0 1rem;
  padding: 0 var(--gutter);
  border-bottom: 1px solid var(--border);
  background: var(--card);
}

.steps [role=tablist] { border: 0; box-shadow: none }
.steps [role=tab] { gap: 0.5rem; height: 3rem; font-size: 0.95rem }

.step-number {
  display: grid;
  place-items: center;
  width: 1.4rem;
  height: 1.4rem;
  border-radius: 50%;
  background: var(--accent);
  font-size: 0.75rem;
}

[aria-selected=true] > .step-number { background: var(--primary); color: var(--primary-foreground) }

.desk {
  display: grid;
  grid-template-columns: minmax(0, 1fr);
  gap: 1.25rem;
  align-items: start;
  padding: 1.25rem var(--gutter) 4rem;
}

.pages { display: grid; grid-template-columns: minmax(0, 1fr); gap: 1rem; margin: 0; padding: 0 }

@media (min-width: 64rem) {
  .desk { grid-template-columns: minmax(0, 1fr) 22.5rem }
}

/* A part of the form */

.sheet {
  display: grid;
  grid-template-columns: minmax(0, 1fr);
  gap: 1rem;
  padding: 1.25rem;
  border: 1px solid var(--border);
  border-radius: calc(var(--radius) * 1.5);
  background: var(--card);
}

.sheet > header { display: flex; justify-content: space-between; align-items: start; gap: 1rem }
.sheet > header > button { flex: none }
.sheet h2 { margin: 0; font-size: 1.35rem }
.sheet p { margin: 0 }

.field { display: grid; gap: 0.35rem }
input[dir=auto] { text-align: left }
.outlined { border: 1px solid var(--input); background: var(--card) }
.outlined:hover { background: var(--accent) }
.next { justify-self: end }

/* Controls that are read as one sentence. */
.sentence { display: flex; flex-flow: row wrap; align-items: center; gap: 0.5rem; max-width: none }
.sentence > :is(select, input) { width: auto; max-width: 100% }

/* A line of an instruction, with its opening words in the margin. */
.way { display: grid; gap: 0.25rem 0; align-items: baseline }
.way > .lead { color: var(--muted-foreground) }

@media (min-width: 40rem) {
  .way { grid-template-columns: var(--lead) minmax(0, 1fr) }
}

.amount { width: auto; font-variant-numeric: tabular-nums }
.amount input { width: auto; min-width: 4.5rem; field-sizing: content }

.eyebrow {
  color: var(--muted-foreground);
  font-size: 0.72rem;
  font-weight: 600;
  letter-spacing: 0.08em;
  text-transform: uppercase;
}

@media (max-width: 40rem) {
  .masthead { padding-block: 0.8rem 0.4rem }
  .step-number { display: none }
  .steps { gap: 0.5rem; padding-bottom: 0.5rem }
  .steps [role=tablist] { flex: 1 0 100%; justify-content: space-between; gap: 0.5rem }
  .sheet:not(.instruction) > header { flex-wrap: wrap; gap: 0.6rem }
}

/* Paper gets only the part of the form that's open, which is usually the mandate. */
@media print {
  html, body { background: none }
  .masthead, .steps, .desk > aside, .screen-only { display: none !important }
  .desk, .pages { display: block; padding: 0 }
}

/* The branch can tell if a sheet is missing. */
@page {
  margin: 14mm 14mm 16mm;
  @bottom-right { content: "Page " counter(page) " of " counter(pages); font: 8pt sans-serif }
}
