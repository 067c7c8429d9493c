.date-tile {
  display: grid;
  flex: none;
  width: 3.25rem;
  overflow: hidden;
  border: 1px solid var(--border);
  border-radius: .6rem;
  background: var(--card);
  text-align: center;
}
.date-tile span {
  padding: .1rem;
  background: var(--primary);
  color: var(--primary-foreground);
  font-size: .7rem;
  font-weight: 700;
  text-transform: uppercase;
}
.date-tile.urgent span { background: #c42b2b; color: white }
.date-tile b { font-size: 1.4rem; line-height: 1.5 }

/* A booked day is filled in, so that it differs from a proposed one by more than its color. */
.date-tile.booked { border-color: transparent; background: #17713f; color: white; print-color-adjust: exact }
.date-tile.booked.urgent { background: #c42b2b }
.date-tile.booked span { background: #0004; color: white }
