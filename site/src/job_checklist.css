.step { display: flex; flex: 1; align-items: center; gap: .9rem; cursor: pointer }
.step input { flex: none; width: 1.5rem; height: 1.5rem }
.done { flex: 1 }
.done progress { width: 100% }
