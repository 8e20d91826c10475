@import "stet/look";

@palette { color: #0f6577; gray: warm }

:root {
  --radius: 8px;
  --font-heading: "Iowan Old Style", "Palatino Linotype", Palatino, Georgia, "Liberation Serif", serif;
  --desk: light-dark(#f4f0e6, #12171a);
  --navy: light-dark(#0e3442, #0b2530);
  --sea: light-dark(#bfdfe6, #10303c);
  --sea-line: light-dark(#0f657718, #ffffff0d);
  --shallows: light-dark(#dff1f1, #194554);
  --land: light-dark(#f6eccd, #37392b);
  --coast: light-dark(#a8935a, #8a8355);
  --page-width: 78rem;
  --gutter: max(1rem, (100% - var(--page-width)) / 2);
}

html, body { background: var(--desk) }
h1, h2, h3 { font-family: var(--font-heading) }

/* The frame */

.masthead {
  display: flex;
  flex-wrap: wrap;
  justify-content: space-between;
  align-items: center;
  gap: 0.75rem 1.5rem;
  padding: 1.1rem var(--gutter);
  background: var(--navy);
  color: #fff;
}

.masthead .title { display: flex; align-items: center; gap: 0.9rem }
.masthead .title > svg { flex: none; width: 2.5rem; height: 2.5rem; color: #e9c877; stroke-width: 1.4 }
.masthead h1 { margin: 0; font-size: 1.7rem; line-height: 1.15 }
.masthead hgroup p { margin: 0; color: #c3dbe1 }

.desk { display: grid; gap: 1rem; padding: 1.25rem var(--gutter) 4rem }

/* A part of the form */

.sheet {
  display: grid;
  grid-template-columns: minmax(0, 1fr);
  gap: 1rem;
  padding: 1.25rem;
  border: 1px solid var(--border);
  border-radius: calc(var(--radius) * 1.5);
  background: var(--card);
}

.sheet > header { display: flex; justify-content: space-between; align-items: start; gap: 1rem }
.sheet > header > button { flex: none }
.sheet h2 { margin: 0; font-size: 1.35rem }
.sheet p { margin: 0 }

.field { display: grid; gap: 0.35rem }
.toolbar { --gap: 0.25rem; background: none }
.toolbar > button { color: #fff }

/* Controls that are read as one sentence. */
.sentence { display: flex; flex-flow: row wrap; align-items: center; gap: 0.5rem; max-width: none }
.sentence > :is(select, input) { width: auto; max-width: 100% }
