.job { display: grid; gap: 1.75rem; width: 100%; max-width: 46rem; margin-inline: auto }
hgroup { flex: 1 1 16rem }
.standing { color: var(--tone) }
.notice { display: grid; justify-items: center; gap: .75rem; padding: 2rem 1.25rem; border-radius: var(--radius); background: color-mix(in srgb, var(--tone) 9%, var(--card)); text-align: center }
.notice > :global(svg) { width: 2.25rem; height: 2.25rem; color: var(--tone) }
.notice .row { justify-content: center }
