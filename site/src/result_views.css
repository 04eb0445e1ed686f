.lines { display: grid; flex: 1; gap: .5rem }
.passed { white-space: normal }
.broken { padding-inline-start: .75rem; border-inline-start: 3px solid var(--tone); overflow-wrap: anywhere }
