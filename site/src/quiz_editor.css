.chosen { display: flex; flex: 1; gap: .75rem; align-items: center; min-width: 0 }
