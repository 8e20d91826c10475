.exception p { margin: 0; overflow-wrap: anywhere; break-inside: avoid }
.exception + .exception { margin-top: 0.45rem }

/* The sentence stays with the groups that it introduces. */
.exception p:not(:last-child) { margin-bottom: 0.3rem; break-after: avoid }
