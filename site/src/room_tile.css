.tile { position: relative; display: flex; flex-direction: column; margin: 0; padding: .75rem; border-top: 4px solid var(--tone); border-radius: var(--radius); background: color-mix(in srgb, var(--tone) 9%, var(--card)); overflow-wrap: anywhere }
.tile h3 { margin: 0; padding-inline-end: 1.5rem; font: 650 1.375rem/1.2 var(--font-sans) }
.standing { margin: 0; color: var(--tone); font-weight: 600 }
.detail { display: grid; margin: 0; color: var(--muted-foreground); font-size: .85rem }
.since :global(time) { white-space: nowrap }
.student { color: var(--foreground) }
.buttons { display: flex; align-items: center; gap: .25rem; margin-top: auto; padding-top: .6rem }
.tile.is-occupied .buttons { flex-wrap: wrap }
.buttons:empty { display: none }
.guest { align-self: start; margin-top: .4rem }
.repairs { display: flex; flex-wrap: wrap; gap: .25rem; margin-top: .4rem; text-decoration: none }
.buttons > :global(.small:not(.primary, .ghost)) { border: 1px solid color-mix(in srgb, var(--tone) 35%, var(--card)); background: var(--card) }
.buttons > :global(.small:not(.primary, .ghost):hover) { border-color: var(--tone) }
.buttons :global(.more) { position: absolute; inset-block-start: .6rem; inset-inline-end: .4rem }
