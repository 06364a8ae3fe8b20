.keeps-height { min-height: 100dvh }

.heading { display: flex; flex-wrap: wrap; gap: .5rem 1rem; align-items: center; justify-content: space-between }
.heading h2 { margin: 0 }
.heading button { margin-inline-end: auto }
.heading input { flex: 1 1 12rem; max-width: 22rem }
.heading a { display: none }

@media (max-width: 40rem) {
  .heading a { display: inline }

  /* The count has one line of its own, so that the tiles don't move when its words get longer. */
  .heading:has(a) h2 { flex-basis: 100%; overflow: hidden; text-overflow: ellipsis; white-space: nowrap }
  .heading:has(a) input { flex-basis: 8rem; min-width: 0 }
}

fieldset { display: contents }
.tiles, .household ul { display: grid; grid-template-columns: repeat(auto-fill, minmax(min(100%, 20rem), 1fr)); gap: .5rem; margin: 0; padding: 0; list-style: none }

.household { grid-column: 1 / -1; min-width: 0; margin: 0 0 .5rem; padding-inline-start: .5rem; border-inline-start: 3px solid var(--border) }
.household header { display: flex; flex-wrap: nowrap; gap: .75rem; align-items: center; height: 2.75rem; margin-block-end: .375rem }
.household h3 { min-width: 0; margin: 0; overflow: hidden; font-size: 1rem; text-overflow: ellipsis; white-space: nowrap }
.household header button { flex: none; height: 100% }
