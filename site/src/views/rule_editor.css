.ways { display: grid; gap: 0.5rem; outline: none }
.seat { display: inline-flex; align-items: center; gap: 0.4rem; max-width: 100% }
.seat select { width: auto; min-width: 0; max-width: 14rem; field-sizing: content }
.seat button { margin-inline: -0.3rem; color: var(--muted-foreground) }
.aside > select { field-sizing: content }
.more { --gap: 0.25rem 1.25rem; justify-content: space-between }
.more label { font-weight: 400 }

@media (min-width: 40rem) {
  .more { margin-inline-start: calc(var(--lead) - 0.6rem) }
  .hint { margin-inline-start: var(--lead) }
}
