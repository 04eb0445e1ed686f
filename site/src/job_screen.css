.job { display: grid; gap: 1.75rem; width: 100%; max-width: 46rem; margin-inline: auto }
hgroup { flex: 1 1 16rem }
.standing { color: var(--tone) }
