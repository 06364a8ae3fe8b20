.door { display: grid; grid-template-rows: auto 1fr; font-size: clamp(1rem, 2.9vmin, 2.25rem) }
.door header { display: flex; flex-wrap: wrap; gap: .25em 1.5em; align-items: center; padding: 1em 1.25em }
.door header a { display: flex; margin-inline-end: auto; gap: .5em; align-items: center; color: inherit; font-weight: 600; text-decoration: none }
.door main { display: grid; place-items: center; padding: 0 1em 2em }

.board { display: grid; gap: 1.25em; width: 100%; max-width: 38em; text-align: center }
.board h1 { margin: 0; font-size: 2.4em; line-height: 1.1 }
.board p { margin: 0; font-size: 1.1em }
.board ul { display: grid; grid-template-columns: 1fr 1fr; gap: 1em; margin: 0; padding: 0; list-style: none }

.board li {
  display: grid;
  justify-items: center;
  margin: 0;
  padding: 1.25em .5em;
  border-radius: 1.25em;
  background: var(--card);
  box-shadow: 0 .5em 2em rgb(90 50 20 / .1);
}

.board li :global(.dish) { font-size: 5em }
.board li strong { font-size: 5.5em; line-height: 1.05; color: var(--primary-text) }
.board li span { font-size: 1.2em; font-weight: 600 }
.board .none-left strong { color: var(--muted-foreground) }
.board .none-left :global(.dish) { filter: grayscale(1); opacity: .5 }
