form { max-width: none }
.week { display: grid; gap: .5rem }

.day {
  display: grid;
  grid-template-columns: 7rem 1fr 1fr 5.5rem;
  gap: .5rem;
  align-items: center;
}

.day small { grid-column: 1 / -1; color: var(--muted-foreground) }

.day button {
  height: 100%;
  border: 1px solid var(--border);
  background: var(--card);
  min-height: 3.25rem;
  padding: .25rem .5rem;
  color: var(--muted-foreground);
  font-weight: 400;
  white-space: normal;
}

.day button :global(.dish) { width: 2rem; height: 2rem; filter: grayscale(1); opacity: .45 }
.day [aria-pressed=true] :global(.dish) { filter: none; opacity: 1 }

.day button[aria-pressed=true] {
  border-color: var(--primary);
  box-shadow: inset 0 0 0 1px var(--primary);
  background: var(--tint);
  color: var(--foreground);
  font-weight: 600;
}

.day .nothing[aria-pressed=true] { border-color: var(--input); box-shadow: none; background: var(--muted) }

@media (max-width: 40rem) {
  form { max-width: none }
.week { gap: 1rem }
  .day { grid-template-columns: 1fr 1fr 4rem; gap: .375rem }
  .day strong { grid-column: 1 / -1 }
  .day button { font-size: .9rem; line-height: 1.15 }
}

h1 { overflow-wrap: anywhere }
