.trip { display: grid; grid-template-columns: auto minmax(0, 1fr); align-items: center; gap: 1rem; overflow-wrap: anywhere }
.row { --gap: .1rem .6rem }
.kind { font-size: .75rem; font-weight: 700; letter-spacing: .04em; text-transform: uppercase }
