.ties { display: grid; gap: 0.25rem; outline: none }
.family-row { display: flex; align-items: baseline; gap: 0.75rem }
.family-row > :global(.badge) { flex: none }
ul { margin: 0; padding: 0; list-style: none }
li { display: flex; align-items: center; gap: 0.25rem; margin: 0; overflow-wrap: anywhere }
