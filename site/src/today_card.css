.today { display: flex; flex-wrap: wrap; gap: 1rem 1.5rem; align-items: center; min-height: 0; padding: 2rem; border-radius: 1.25rem }
.picture { display: grid; place-items: center; width: 6.5rem; height: 6.5rem; border-radius: 50%; background: var(--card); color: var(--amber) }
.picture :global(svg) { width: 3rem; height: 3rem }
.picture :global(.dish) { width: 4.5rem; height: 4.5rem }
.words { display: grid; flex: 1 1 18rem; gap: .25rem }
.words :global(*) { margin: 0 }
.words small { font-weight: 600 }
.today > :global(button), .today > :global(a) { min-height: 3.25rem; padding-inline: 1.25rem; font-size: 1.05rem; font-weight: 600 }
.today > :global(button), .today > :global(a:not(.primary)) { background: var(--card); box-shadow: 0 0 0 1px var(--input) }

@media (max-width: 40rem) {
  .today { justify-content: center; padding: 1.5rem 1.25rem; text-align: center }
  .today > :global(button), .today > :global(a) { width: 100% }
}
