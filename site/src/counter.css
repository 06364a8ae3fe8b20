.counter { display: grid; grid-template-columns: repeat(auto-fit, minmax(min(100%, 21rem), 1fr)); gap: 1rem }
.card { display: grid; gap: .75rem; align-content: start }
h2 { display: flex; gap: .75rem; align-items: center; margin: 0 }
h2 :global(.dish) { width: 2.75rem; height: 2.75rem }
dl { display: flex; justify-content: space-between; gap: .5rem; margin: 0 }
dl > div { flex: 1 }
dt { color: var(--muted-foreground); font-size: .85rem; white-space: nowrap }
dd { margin: 0; font-size: 2rem; font-weight: 600; line-height: 1.15; font-variant-numeric: tabular-nums }

.buttons, .pot { display: flex; gap: .5rem; align-items: center }
.buttons button { min-height: 2.75rem }
.hand-out, .pot span { flex: 1 }
.hand-out:enabled { background: var(--sun); color: #3b2405; font-weight: 600 }
.pot { color: var(--muted-foreground); font-size: .85rem }
