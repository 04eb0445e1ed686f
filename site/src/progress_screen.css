.run { display: inline-flex; align-items: center; gap: .2rem }
.dot { width: .55rem; height: .55rem; border-radius: 50%; background: var(--border) }
.dot.earned { background: light-dark(#1a6f43, #74d3a0) }
.figure { min-width: 1.5rem; text-align: end }
