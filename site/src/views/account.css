.fields { display: grid; gap: 0.9rem 1rem; align-items: start }

@media (min-width: 40rem) {
  .fields { grid-template-columns: repeat(3, minmax(0, 1fr)) }
  label:first-child { grid-column: span 2 }
}
