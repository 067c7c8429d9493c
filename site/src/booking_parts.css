.figure { margin-inline-start: auto; white-space: nowrap; font-variant-numeric: tabular-nums }
span.figure { font-weight: 600 }
.message { display: flex; gap: .5rem; margin: 0; overflow-wrap: anywhere }
.bubble { flex: none; margin-top: .2em; color: var(--muted-foreground) }
