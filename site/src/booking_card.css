hgroup { flex: 1 1 12rem; margin-left: .4rem }
hgroup .row { --gap: .1rem .6rem }
li { align-items: center }
.offers { padding: .75rem .9rem .1rem; border-radius: var(--radius); background: var(--muted) }
.offers h3 { margin: 0; color: var(--muted-foreground); font-size: .85rem }
.offers li { flex-wrap: wrap }
.offers li > div { flex: 1 1 11rem }
