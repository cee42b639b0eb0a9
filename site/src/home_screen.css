.plan-cards { display: grid; grid-template-columns: repeat(auto-fill, minmax(min(100%, 26rem), 1fr)); gap: 1rem }
.plan-card { display: grid; align-content: start; gap: 0.75rem; color: inherit; text-decoration: none }
.plan-card:hover { border-color: var(--primary) }
.start { font-size: 1.5rem; letter-spacing: -0.02em }

.share-bar { display: grid; height: 0.625rem; overflow: hidden; border-radius: 1rem; background: var(--border) }
.share-bar > div { grid-area: 1 / 1; background: var(--ink) }

dl { display: flex; flex-wrap: wrap; gap: 0.5rem 1.75rem; margin: 0 }
dt { color: var(--muted-foreground); font-size: 0.8125rem; font-weight: 400 }
dd { margin: 0; font-weight: 600; font-variant-numeric: tabular-nums }
.hint { display: flex; align-items: center; gap: 0.4rem; color: var(--best-text); font-size: 0.875rem }

.first-steps { display: grid; gap: 0.5rem }
