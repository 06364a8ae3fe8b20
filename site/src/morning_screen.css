.morning { display: flex; flex-direction: column; gap: 1.5rem }
.morning > :global(section) { padding-block-start: 1.5rem }

/* A dialog is open while these wait, and a spinner could wrap their row and move the list. */
.asks[aria-busy=true]::before { display: none }

/* On a phone the counts would fill the screen, and ticking is what's done most. */
@media (max-width: 40rem) {
  .serving { flex-direction: column-reverse }
  .morning.serving > :global(section) { padding-block-start: 0; border-top: 0 }
}
