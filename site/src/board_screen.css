.counts { display: grid; grid-template-columns: repeat(auto-fit, minmax(6.5rem, 1fr)); gap: .5rem }
.count { display: grid; justify-content: start; gap: 0; padding: .6rem .8rem; border: 1px solid var(--border); border-radius: var(--radius); background: var(--card); text-align: start }
.count strong { color: var(--tone); font-size: 1.75rem; line-height: 1.2 }
.count span { color: var(--muted-foreground); font-size: .85rem; white-space: nowrap }
.count:hover { border-color: var(--tone) }
.count[aria-pressed=true] { border-color: var(--tone); box-shadow: inset 0 0 0 1px var(--tone) }
.tiles { display: grid; grid-template-columns: repeat(auto-fill, minmax(9.75rem, 1fr)); gap: .75rem; padding: 0; list-style: none }

@media (width < 40rem) {
  .counts { display: flex; overflow-x: auto }
  .count { flex: none }
}
