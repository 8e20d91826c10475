.sheet { outline: none; scroll-margin: 1rem }
li > div { min-width: 0; overflow-wrap: anywhere }
li > button { flex: none }
