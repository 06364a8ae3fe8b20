.morning { display: flex; flex-direction: column; gap: 1.5rem }
.morning > :global(section) { padding-block-start: 1.5rem }

/* A shorter page would scroll back, and take "Hand out a spare" from under the next press. */
.keeps-scroll > :global(section) { min-height: 100dvh }

/* A dialog is open while these wait, and a spinner could wrap their row and move the list. */
.asks[aria-busy=true]::before { display: none }

/* On a phone the counts would fill the screen, and ticking is what's done most. */
@media (max-width: 40rem) {
  .serving { flex-direction: column-reverse }
  .morning.serving > :global(section) { padding-block-start: 0; border-top: 0 }
}
