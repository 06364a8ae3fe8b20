.welcome { display: grid; grid-template-rows: auto 1fr }
.welcome header { display: flex; gap: 1rem; align-items: center; justify-content: space-between; padding: 1.25rem 1.5rem }
.welcome header span { display: flex; gap: .5rem; align-items: center; font-weight: 600 }
.welcome main { display: flex; flex-wrap: wrap; gap: 2.5rem 5rem; align-content: center; align-items: center; justify-content: center; padding: 0 1rem 3rem }
.welcome main > :global(.sign-in) { margin: 0 }
.visitors { display: grid; flex: 0 1 30rem; gap: .75rem; justify-items: center; font-size: clamp(.75rem, 3.2vw, .95rem) }
.visitors a { font-size: .9rem }
