.instruction { gap: 0.6rem; scroll-margin: 1rem }
.instruction:focus { outline: 2px solid var(--ring); outline-offset: 0 }
.limit { display: inline-flex; gap: 0.5rem }
.limit select { width: auto; field-sizing: content }
