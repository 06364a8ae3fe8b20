li[data-outcome] { display: flex; align-items: center; margin: 0; border: 1px solid var(--border); border-radius: var(--radius); background: var(--card) }

/* Its size doesn't follow what's in it, even if that's nothing, so that no change moves a tile. */
.side { display: grid; flex: none; place-content: center; justify-items: center; width: 6rem; height: 4.75rem; margin-inline-end: .375rem; text-align: center }
.side b { color: var(--muted-foreground); font-size: .85rem }
.side :global(.badge) { height: auto; padding-block: .2rem; font-size: .85rem; line-height: 1.15; white-space: normal }
.requests { display: grid }
.requests .ghost { width: 6rem; height: 2.375rem; padding: 0 .25rem; color: var(--muted-foreground); line-height: 1.1; white-space: normal }

.tick { position: relative; display: flex; flex: 1; gap: .75rem; align-items: center; justify-content: start; align-self: stretch; min-width: 0; padding: .625rem .75rem; border-radius: inherit; text-align: start }
.tick:disabled { opacity: 1; cursor: default }

/* The spinner of a press that's on its way goes in the box, where it takes no room from the words. */
.tick[aria-busy=true]::before { position: absolute; inset-inline-start: 1.25rem; width: 1rem; height: 1rem; margin: 0 }
.box { display: grid; flex: none; place-items: center; width: 2rem; height: 2rem; border: 2px solid var(--input); border-radius: 50%; color: transparent }
.tick:disabled .box { border-color: var(--border) }

.details { display: grid; gap: .125rem; justify-items: start; min-width: 0; overflow-wrap: anywhere }
.details small { display: grid; grid-template-columns: auto minmax(0, 1fr); gap: 0 .375rem; align-items: center; color: var(--muted-foreground) }
.details small :global(.dish) { width: 1.25rem; height: 1.25rem }
.details em { color: var(--amber); font-size: .85rem; font-style: normal; font-weight: 600 }

/* The other dish's name lies unseen under this one's, so there's room for whichever wraps more. */
.details small span, .details small::after { grid-area: 1 / 2 }
.details small::after { content: attr(data-other-dish); visibility: hidden }

li[data-outcome=collected] { border-color: transparent; background: var(--tint) }
li[data-outcome=collected] .tick .box { border-color: var(--primary); background: var(--primary); color: var(--primary-foreground) }
li[data-outcome=given_up] { border-style: dashed; background: none }
[data-outcome=given_up] strong { color: var(--muted-foreground) }
[data-outcome=missed] b { color: var(--amber) }
