.lines { display: grid; flex: 1; gap: .25rem; min-width: 0; overflow-wrap: anywhere }
.lines small { white-space: normal }
.note { margin: 0; white-space: pre-line }
