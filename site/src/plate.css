/* A plate is the same yellow in light and dark. */
.plate {
  padding: .1em .45em;
  border: 1px solid #0003;
  border-radius: .25rem;
  background: #fbd534;
  color: #1a1a1a;
  font: 700 .75rem/1.4 ui-monospace, monospace;
  text-transform: uppercase;
}
