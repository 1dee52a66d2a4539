.problems { flex: 1; max-height: 9rem; overflow-y: auto }
