.lines { display: grid; flex: 1; gap: .5rem }
.passed { white-space: normal }
