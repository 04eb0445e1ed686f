.task { display: grid; flex: 1 1 14rem; gap: .125rem; min-width: 0; overflow-wrap: anywhere }
.task-title { display: flex; flex-wrap: wrap; align-items: center; gap: .25rem .5rem }
.task strong { font-weight: 600 }
.task small { color: var(--muted-foreground); font-weight: 400 }
