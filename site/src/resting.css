.rest-notice { display: flex; flex-wrap: wrap; gap: .75rem 1rem; align-items: center; padding: 1rem 1.25rem; border: 1px solid var(--border); border-radius: 1rem; background: var(--card) }
.rest-notice > div { flex: 1 1 14rem; overflow-wrap: anywhere }
.rest-notice h2, .rest-notice p { margin: 0 }

.resting { padding: 1.5rem 2rem; border-color: light-dark(transparent, #47507a); background: #252c4a; color: #f3f1fa }
.resting h2 { color: inherit; font-size: 1.4rem }
.resting > :global(svg) { width: 2.25rem; height: 2.25rem; color: var(--sun) }
.resting button { max-width: 100%; overflow-wrap: anywhere; white-space: normal; min-height: 3.25rem; padding-inline: 1.25rem; background: var(--sun); color: var(--on-sun); font-size: 1.05rem; font-weight: 600 }

.marks { display: flex; gap: .25rem }
.marks i { width: 1rem; height: 1rem; border: 2px solid var(--amber); border-radius: 50% }
.marks .missed { background: var(--amber) }

@media (max-width: 40rem) {
  .resting { padding: 1.25rem }
  .resting button { width: 100% }
}
