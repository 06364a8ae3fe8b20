.morning { display: flex; flex-direction: column; gap: 1.5rem }
.morning > :global(section) { padding-block-start: 1.5rem }

/* On a phone the counts would fill the screen, and ticking is what's done most. */
@media (max-width: 40rem) {
  .serving { flex-direction: column-reverse }
  .morning.serving > :global(section) { padding-block-start: 0; border-top: 0 }
}
