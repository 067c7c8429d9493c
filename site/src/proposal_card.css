hgroup { flex: 1 1 12rem; margin-left: .4rem }
li { align-items: center }
.verdict { display: grid; justify-items: end; min-width: 8.5rem; white-space: nowrap; font-variant-numeric: tabular-nums }
.wear { flex: 0 0 42%; color: var(--muted-foreground); font-size: .8rem; white-space: nowrap }
.bar { display: inline-flex; width: 65%; height: .55rem; margin-right: .6rem; overflow: hidden; border-radius: 1rem; background: #f2b632 }
.bar span { background: var(--primary-text) }
.also-booked { color: var(--foreground); font-weight: 600; white-space: normal }
.shut { margin: 0 }
.total { padding: .65rem .9rem; border-radius: var(--radius); background: var(--muted); font-weight: 600 }

.date-tile {
  display: grid;
  flex: none;
  width: 3.25rem;
  overflow: hidden;
  border: 1px solid var(--border);
  border-radius: .6rem;
  background: var(--card);
  text-align: center;
}
.date-tile span {
  padding: .1rem;
  background: var(--primary);
  color: var(--primary-foreground);
  font-size: .7rem;
  font-weight: 700;
  text-transform: uppercase;
}
.date-tile.urgent span { background: #c42b2b; color: white }
.date-tile b { font-size: 1.4rem; line-height: 1.5 }

/* A booked day is filled in, so that it differs from a proposed one by more than its color. */
.date-tile.booked { border-color: transparent; background: #17713f; color: white; print-color-adjust: exact }
.date-tile.booked.urgent { background: #c42b2b }
.date-tile.booked span { background: #0004; color: white }
