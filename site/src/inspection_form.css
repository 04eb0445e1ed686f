.check { flex-wrap: wrap }
.marks { display: flex; flex: none; gap: .5rem }
.marks [aria-pressed=true] { border-color: var(--tone); background: var(--tone); color: var(--background) }
.whole-line { flex: 1 0 100% }
.whole-line input { width: 100% }

@media (width < 40rem) {
  .marks { flex-basis: 100%; flex-wrap: wrap }
  .marks button { flex: 1 }
}
