hgroup { flex: 1 1 12rem; margin-left: .4rem }
li { align-items: center }
.verdict { display: grid; justify-items: end; min-width: 8.5rem; white-space: nowrap; font-variant-numeric: tabular-nums }
.wear { flex: 0 0 42%; color: var(--muted-foreground); font-size: .8rem; white-space: nowrap }
.bar { display: inline-flex; width: 65%; height: .55rem; margin-right: .6rem; overflow: hidden; border-radius: 1rem; background: #f2b632 }
.bar span { background: var(--primary-text) }
.also-booked { color: var(--foreground); font-weight: 600; white-space: normal }
.shut { margin: 0 }
.total { padding: .65rem .9rem; border-radius: var(--radius); background: var(--muted); font-weight: 600 }
