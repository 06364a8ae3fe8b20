.counter { display: grid; grid-template-columns: repeat(auto-fit, minmax(min(100%, 21rem), 1fr)); gap: 1rem }
.card { display: grid; gap: .5rem; align-content: start }
.card > * { margin: 0 }
h2 { display: flex; gap: .75rem; align-items: center }
h2 :global(.dish) { width: 2.5rem; height: 2.5rem }

dl { display: flex; gap: .5rem }
dl > div { flex: auto }
dt { color: var(--muted-foreground); font-size: .85rem; white-space: nowrap }
dd { margin: 0; font-size: 2rem; font-weight: 600; line-height: 1.15; font-variant-numeric: tabular-nums }
.main dt, .main dd { color: var(--primary-text); font-weight: 700 }
.main:only-child dd { font-size: 3.5rem }

.actions { display: flex; flex-wrap: wrap; gap: .5rem 1rem }
.buttons, .pot { display: flex; gap: .375rem; align-items: center }
.buttons { flex: 1 1 16rem; min-width: 0 }  /* so that a spinner can't wrap the row, and move the list */
.buttons button { min-height: 2.75rem }
.hand-out { flex: 1; padding-inline: .25rem }
.hand-out:enabled { background: var(--sun); color: var(--on-sun); font-weight: 600 }
.pot { color: var(--muted-foreground); font-size: .85rem }
