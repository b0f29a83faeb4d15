.correction { display: grid; gap: 0.5rem; align-content: start; max-width: none; border-top: 3px solid var(--signal) }
.entry { display: flex; gap: 0.5rem }
.entry input { flex: 1; min-width: 0 }
.verdict { margin: 0; min-height: 2.8em; font-size: 0.9rem; line-height: 1.4 }
