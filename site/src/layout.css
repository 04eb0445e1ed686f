.brand { font-family: var(--font-heading); font-size: 1.15rem }
.me { display: flex; align-items: center; gap: .5rem; color: inherit; text-decoration: none }

.lobby { display: grid; grid-template-columns: 1fr 1fr; min-height: 100dvh }
.lobby aside { display: grid; align-content: center; gap: 1rem; padding: 10%; background: #1d3553; color: #f6f1e7 }
.lobby aside :global(svg) { width: 3rem; height: 3rem; color: #dcb86a }
.lobby aside strong { font: 600 2.75rem/1.1 var(--font-heading) }
.lobby aside p { max-width: 26rem; font-size: 1.15rem }
.lobby main { place-self: center; width: min(27rem, 100%); padding: 1.5rem }

/* On a tablet, an instructor's six links only fit without these. */
@media (48rem < width < 64rem) {
  nav :global(svg), .me .wide-only { display: none }
}

@media (width < 48rem) {
  .lobby { grid-template: auto 1fr / 1fr }
  .lobby aside { padding: 1.5rem }
  .lobby main { align-self: start }
}
