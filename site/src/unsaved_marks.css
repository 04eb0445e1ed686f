.unsaved { display: grid; justify-items: start; gap: .5rem }
.unsaved > * { margin: 0 }
