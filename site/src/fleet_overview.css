.lane { display: grid; grid-template-columns: repeat(2, minmax(0, 1fr)); align-items: center; gap: .5rem 2rem; margin: 0 }
.heading { padding-bottom: .5rem }
.van { position: relative; padding-block: 1.1rem; border-top: 1px solid var(--border) }
.about { display: grid; gap: .6rem; min-width: 0; overflow-wrap: anywhere }
.about a { color: inherit; font-size: 1.05rem; font-weight: 650; text-decoration: none }
.about a:hover { color: var(--primary-text); text-decoration: underline }

/* The van's link covers its whole lane. */
.about a::after { content: ""; position: absolute; inset: 0 }

.legend { font-size: .8rem }

@media (width < 48rem) {
  .lane { grid-template-columns: minmax(0, 1fr) }
  .van { padding-bottom: .9rem }
}
