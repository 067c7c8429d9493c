figure { margin: 0; padding: 0 .25rem 1.5rem 3.75rem }
figcaption { margin-bottom: 1rem }
svg { width: 100%; height: 11rem; overflow: visible }
text { fill: var(--muted-foreground); font-size: .75rem }
circle { fill: var(--primary-text) }
.rule { stroke: var(--border) }
.estimate { stroke: var(--primary-text); stroke-width: 2; stroke-dasharray: 5 5 }
