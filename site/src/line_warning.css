.problems { flex: 1; max-height: 9.5rem; overflow-y: auto }
p { margin: 0 }
