.who { display: inline-grid }
.who small { color: var(--amber) }
.week { display: inline-flex; gap: .125rem; vertical-align: middle }
.week > span { display: grid; grid-template-rows: auto 1.5rem; justify-items: center; width: 2rem }
.week small { font-size: .7rem }
.week :global(.dish) { width: 1.5rem; height: 1.5rem }
.week .off { color: var(--muted-foreground) }
.week .off::after { content: "·" }
