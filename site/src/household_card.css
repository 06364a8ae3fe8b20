.household-today { display: grid; gap: 1rem; min-height: 0; padding: 2rem; border-radius: 1.25rem }
.household-today > *, hgroup > :global(*) { margin: 0 }
hgroup small { font-weight: 600 }
ul { padding-inline: 1rem; border-radius: var(--radius); background: var(--card) }
li b { overflow-wrap: anywhere }
li small { white-space: normal }
li > :global(button), li > :global(a) { flex: none; min-height: 2.75rem }
.household-today > button { justify-self: end; min-height: 3.25rem; padding-inline: 1.25rem; background: var(--card); box-shadow: 0 0 0 1px var(--input); font-weight: 600 }

@media (max-width: 40rem) {
  .household-today { padding: 1.25rem .75rem }
  .household-today > button { width: 100% }
  ul { padding-inline: .75rem }

  /* Two buttons don't fit beside a name. Every row's go below it, so that giving up moves no row. */
  ul:has(:global(.switch-dish)) > li { flex-wrap: wrap; row-gap: .375rem }
  ul:has(:global(.switch-dish)) > li > div { flex-basis: calc(100% - 3rem) }
  li > :global(button), li > :global(a) { margin-inline-start: auto }
  li > :global(.switch-dish) { flex: 1 }
}
